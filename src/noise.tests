import ./form { Band, Sky, TargetMagnitude }
import ./samples { in_every_filter }

// Each second gives 1 e- from the target and 3 from the sky, and each readout a variance of 100.
const simple = Aperture { target: 1_000_000, sky: 3_000_000, dark: 0, readout: 100_000_000 }

fn aperture_for(target: TargetMagnitude, filter: Filter, sky: Sky = Sky {}) -> Aperture {
  Aperture(in_every_filter(Band { target, neighbor: none }, sky), filter)
}

fn dominant(target: TargetMagnitude, filter: Filter, seconds: Seconds) -> Source {
  exposures = Exposures { seconds, count: 4 }
  Budget { aperture: aperture_for(target, filter), pattern: :box, exposures }.dominant()
}

test "the aperture is for the poorest conditions, whichever is entered first" {
  sky = each(
    Sky { seeing_from: 0.5, seeing_to: 1, airmass_from: 1, airmass_to: 2, cloud: 0.3 },
    Sky { seeing_from: 1, seeing_to: 0.5, airmass_from: 2, airmass_to: 1, cloud: 0.3 },
  )

  // The star is dimmed to the zero point, and a circle of radius 5 has 79 pixels.
  expect aperture_for(26, :r, sky)
    == Aperture { target: 937_500, sky: 79 * 5_273_027, dark: 79 * 5_000, readout: 79 * 16_000_000 }
}

test "a budget adds its variances" {
  budget = Budget {
    aperture: simple,
    pattern: :box,
    exposures: Exposures { seconds: 100, count: 4 },
  }

  expect Source.all.map(source => budget.variance(source)) == [400.0, 1200.0, 0.0, 400.0, 4.0]
  expect budget.signal_to_noise().to_fixed(3) == "8.935"
  expect budget.share(:sky).to_fixed(3) == "0.599"
}

test "the dark current and the flat field have their own variances" {
  aperture = Aperture { ..simple, dark: 500_000 }
  budget = Budget { aperture, pattern: :pair, exposures: Exposures { seconds: 100, count: 4 } }
  expect Source.all.map(source => budget.variance(source)) == [400.0, 1200.0, 200.0, 400.0, 8.0]
}

test "the fewest exposures are the first that pass the goal" {
  // Five give 9.99, and six give 10.94.
  expect simple.fewest_exposures(:box, 100, 10) == 6
  expect simple.fewest_exposures(:box, 100, 1) == 1
  expect simple.fewest_exposures(:box, 1, 10) is none
}

test "no number of exposures reaches the flat field's ceiling" {
  bright = Aperture { ..simple, target: 10_000_000_000 }
  expect bright.fewest_exposures(:stare, 900, 99) == 1
  expect bright.fewest_exposures(:stare, 900, 100) is none
  expect bright.fewest_exposures(:box, 900, 100) == 1
}

test "each regime has its own dominant noise" {
  expect dominant(24, :r, 600) == :sky
  expect dominant(24, :u, 10) == :readout
  expect dominant(18, :r, 2) == :target
  expect dominant(15, :r, 30) == :flat_field
}

test "the ratio that's shown agrees with the exact count" (
  form: Form,
  filter: Filter,
  seconds: Seconds,
  goal: Goal,
) {
  aperture = Aperture(form, filter)
  fewest = aperture.fewest_exposures(form.pattern, seconds, goal)
  count = each(fewest else instrument.most_exposures, max((fewest else 1) - 1, 1))
  ratio = Budget {
    aperture,
    pattern: form.pattern,
    exposures: Exposures { seconds, count },
  }.signal_to_noise()

  if count == fewest {
    expect ratio >= F64(goal) * (1.0 - 1e-12)
  } else {
    expect ratio < F64(goal) * (1.0 + 1e-12)
  }
}

test "the brightest target with the highest goal doesn't overflow" {
  aperture = aperture_for(8, :g, Sky { airmass_from: 1, airmass_to: 1 })
  expect aperture.fewest_exposures(:stare, 900, 1000) is none
}

test "the dominant noise is the largest share, and the shares make up the whole" (
  form: Form,
  filter: Filter,
  exposures: Exposures,
) {
  budget = Budget { aperture: Aperture(form, filter), pattern: form.pattern, exposures }
  expect Source.all.all(source => 0.0 < budget.share(source) <= budget.share(budget.dominant()))
  expect (Source.all.sum(source => budget.share(source)) - 1.0).abs() < 1e-12
}
