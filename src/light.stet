// How fast light frees electrons in the detector.
//
// Charge is counted in whole millionths of an electron, so that planning can be exact. Where a
// value is rounded, the caller chooses the safe side by its choice of function.
import ./form { Airmass, Cloud, Magnitude, Seeing }
import ./instrument { Filter, Hundredths, Moon }

pub const per_electron = 1_000_000

// Millionths of an electron a second.
pub type Rate = Int where 0 <= it <= 100_000_000_000_000_000

// The current in one pixel with the shutter closed.
pub const dark_rate = instrument.dark_electrons_per_hour * per_electron / 3600

// The width of an image is counted in these parts of a pixel.
pub const width_units = 10_000

// The rate for each hundredth of a magnitude, rounded down, from 10 magnitudes fainter than the
// zero point to 27 brighter. That covers every form. Proofs can read a table, but not `pow`.
const rates: RateTable = List.filled_by(step_count, step => rate_for_step(step))
const step_count = 3700
const zero_point_step = 1000

type RateTable = List<Rate> where it.size == step_count and it.is_sorted()

fn rate_for_step(step: Int) -> Rate {
  electrons = F64(10).pow(F64(step - zero_point_step) / 250.0)
  (electrons * F64(per_electron)).floor().to_int() else panic("the table's rates fit in an Int")
}

fn rate(filter: Filter, magnitude: Hundredths) -> Rate {
  rates[zero_point_step + (filter.zero_point - magnitude).units]
}

// The most light that a star can give through this much air and cloud.
pub fn star_at_most(filter: Filter, star: Magnitude, airmass: Airmass, cloud: Cloud) -> Rate {
  extinction = Hundredths.units(filter.extinction.units * airmass.units / 100)
  rate(filter, star + extinction + cloud) + 1
}

// The least light that a star can give through this much air and cloud.
pub fn star_at_least(filter: Filter, star: Magnitude, airmass: Airmass, cloud: Cloud) -> Rate {
  claim result >= 100
  claim if star >= 8 { result <= 30_000_000_000_000 }

  extinction = Hundredths.units((filter.extinction.units * airmass.units).ceil_div(100))

  // The highest zero point, g's, is 18.6 magnitudes from the brightest target.
  prove every step in 0..=zero_point_step + 1860 { rates[step] <= 30_000_000_000_000 }

  rate(filter, star + extinction + cloud)
}

// The sky's light in one pixel, rounded up, since more of it is never a help.
pub fn sky_rate(filter: Filter, moon: Moon) -> Rate {
  per_square_arcsecond = rate(filter, instrument.sky_brightness(filter, moon)) + 1
  per_square_arcsecond.ceil_div(instrument.pixels_per_arcsecond * instrument.pixels_per_arcsecond)
}

// The width at half height of a star's image, in `width_units` of a pixel.
pub fn image_width(filter: Filter, seeing: Seeing) -> Int {
  seeing.units * filter.blur_percent * instrument.pixels_per_arcsecond
}

test "a star at the zero point gives an electron a second, and five magnitudes is a hundredfold" {
  expect star_at_least(:r, 26.4, 1, 0) == 1_000_000
  expect star_at_least(:r, 21.4, 1, 0) == 100_000_000
  expect star_at_least(:u, 17.6, 2, 1) == 100_000_000
}

test "each step of the table is a hundredth of a magnitude" {
  for step in 1..step_count {
    expected = F64(rates[step - 1]) * 1.009252886076684
    expect (F64(rates[step]) - expected).abs() <= 1.01 + expected * 1e-12
  }
}

test "the true light lies between the two roundings, within 0.01 mag of each" (
  filter: Filter,
  star: Magnitude,
  airmass: Airmass,
  cloud: Cloud,
) {
  dimmed = F64(star) + F64(filter.extinction) * F64(airmass) + F64(cloud)
  exact = 1e6 * F64(10).pow(0.4 * (F64(filter.zero_point) - dimmed))
  expect F64(star_at_least(filter, star, airmass, cloud)) <= exact * (1.0 + 1e-12)
  expect F64(star_at_most(filter, star, airmass, cloud)) >= exact * (1.0 - 1e-12)

  // More caution than this would slow a plan, or refuse a goal that could be reached.
  step = F64(10).pow(0.004)
  expect F64(star_at_least(filter, star, airmass, cloud)) >= exact / step - 1.0
  expect F64(star_at_most(filter, star, airmass, cloud)) <= exact * step + 1.0
}

test "each sky's light is spread over 25 pixels, and rounded up" {
  filter = each(Filter.all)
  moon = each(Moon.all)
  above_zero_point = F64(filter.zero_point) - F64(instrument.sky_brightness(filter, moon))
  exact = 1e6 * F64(10).pow(0.4 * above_zero_point) / 25.0
  expect exact <= F64(sky_rate(filter, moon)) <= exact + 1.1
}

// The dark r sky is 5.3 magnitudes above the zero point, which is 131.83 e-/s over 25 pixels.
expect sky_rate(:r, :dark) / 1000 == 5273

// An arcsecond is 5 pixels.
expect Filter.all.map(filter => image_width(filter, 1)) == [56_000, 52_500, 50_000, 48_000, 46_500]
expect image_width(:z, 0.3) == 13_950 and image_width(:u, 5) == 280_000
