import math { pi }
import ./form { Band, Magnitude, Sky }
import ./samples { Sample, in_every_filter }

fn distance_for(band: Band, sky: Sky = Sky {}) -> Tenths? {
  distance(in_every_filter(band, sky), :r)
}

test "each filter has its own distance, for the softest seeing" {
  filters: List<Filter> = [:g, :r, :i]
  expect filters.filter_map(filter => distance(Form {}, filter)) == [3.7, 3.5, 3.4]

  sky = each(Sky { seeing_from: 2, seeing_to: 1.1 }, Sky { seeing_from: 1.1, seeing_to: 2 })
  expect filters.filter_map(filter => distance(Form { sky }, filter)) == [6.7, 6.4, 6.1]
}

test "a fainter neighbor may be closer, until it doesn't matter" {
  expect distance_for(Band { target: 23.5, neighbor: 23.5 }) == 2.7
  expect distance_for(Band { target: 23.5, neighbor: 29 }) == 1.5
  expect distance_for(Band { target: 23.5, neighbor: each(30, none) }) is none
}

test "a neighbor with exactly the light that's allowed has no distance, and a brighter one has" {
  (goal, neighbor): (Int, Magnitude) = each((1, 22.5), (10, 25), (100, 27.5))
  expect distance_for(Band { target: 20, neighbor, goal }) is none
  expect distance_for(Band { target: 20, neighbor: neighbor - 0.01, goal }) == 1.2
}

test "a distance that's a whole number of tenths isn't rounded up" {
  // These are all the ways for K to be 2 or 16, which make it exactly 1.5 or 2 widths.
  (goal, neighbor, half_widths): (Int, Magnitude, Int) =
    each((2, 22.5, 3), (20, 25, 3), (200, 27.5, 3), (16, 22.5, 4), (160, 25, 4))

  for hundredths in 30..=500 {
    sky = Sky { seeing_from: 0.3, seeing_to: instrument.Hundredths.units(hundredths) }
    expect distance_for(Band { target: 20, neighbor, goal }, sky)
      == Tenths.units((hundredths * half_widths).ceil_div(20))
  }
}

// The share of a Gaussian star that falls in the measuring circle, with the star this many image
// widths from its center. This adds up the light ring by ring, and knows nothing of the formula.
fn share_in_circle(separation: F64) -> F64 {
  steps = 40
  sigma = 1.0 / (8.0 * F64(2).ln()).sqrt()
  var share = 0.0
  for ring in 0..steps {
    radius = (F64(ring) + 0.5) / F64(steps)
    area = 2.0 * pi * radius / F64(steps * steps)
    for spoke in 0..steps {
      angle = 2.0 * pi * F64(spoke) / F64(steps)
      squared = radius * radius + separation * separation - 2.0 * radius * separation * angle.cos()
      share += area * (-squared / (2.0 * sigma * sigma)).exp() / (2.0 * pi * sigma * sigma)
    }
  }

  share
}

expect (share_in_circle(0.0) - 15.0 / 16.0).abs() < 0.001

test "a neighbor that keeps its distance adds at most a tenth of the error that the goal allows" (
  sample: Sample,
  filter: Filter,
) {
  form = sample.form()
  band = form.band(filter)
  neighbor = band.neighbor else return
  brightness = F64(10).pow(0.4 * (F64(band.target) - F64(neighbor)))
  arcseconds = F64(distance(form, filter) else 0)
  for seeing in [form.sky.seeing_from, form.sky.seeing_to] {
    width = F64(seeing) * F64(filter.blur_percent) / 100.0
    stray = brightness * share_in_circle(arcseconds / width)
    expect stray <= share_in_circle(0.0) / F64(band.goal) / 10.0 * (1.0 + 1e-12)
  }
}
