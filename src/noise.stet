// The target's signal, and the noise that comes with it, in the poorest conditions entered.
//
// The target is measured in a circle whose radius is the image's width at half height. That holds
// exactly 15/16 of a Gaussian.
part noise_proofs

import ./form { Airmass, Cloud, Form, Goal, Seeing }
import ./instrument { Filter, Pattern }
import ./light { per_electron }

pub type Seconds = Int where 1 <= it <= instrument.longest_exposure
pub type Count = Int where 1 <= it <= instrument.most_exposures

pub data Exposures { seconds: Seconds, count: Count }

// These bounds are a little above what any form can give, and keep the arithmetic inside an i128.
type Signal = Int where 1 <= it <= 30_000_000_000_000
type Variance = Int where 0 <= it <= 1_000_000_000_000

// What's collected in the circle, in millionths of an electron. `readout` is a variance for each
// exposure. The others are for each second, and a count of electrons is its own variance.
pub data Aperture { target: Signal, sky: Variance, dark: Variance, readout: Variance }

pub table Source | title: Str {
  target         | "target"
  sky            | "sky"
  dark           | "dark current"
  readout        | "readout"
  flat_field     | "flat field"
}

// Whether exposures reach the goal in every state of the sky that the astronomer's ranges allow,
// and in any that's sharper or higher.
pub spec fn is_deep_enough(form: Form, filter: Filter, seconds: Seconds, count: Count) -> Bool {
  every seeing: Seeing, airmass: Airmass, cloud: Cloud {
    if (seeing <= form.sky.seeing_from or seeing <= form.sky.seeing_to)
        and (airmass <= form.sky.airmass_from or airmass <= form.sky.airmass_to)
        and cloud <= form.sky.cloud {
      reaches_in(form, filter, seconds, count, seeing, airmass, cloud)
    }
  }
}

spec fn reaches_in(
  form: Form,
  filter: Filter,
  seconds: Seconds,
  count: Count,
  seeing: Seeing,
  airmass: Airmass,
  cloud: Cloud,
) -> Bool {
  signal = signal_in(form, filter, airmass, cloud) * seconds * count
  background = background_in(form, filter, seeing, seconds) * count
  is_clear_of_noise(signal, background, form.pattern, form.band(filter).goal)
}

// The target's light in the circle, each second.
spec fn signal_in(form: Form, filter: Filter, airmass: Airmass, cloud: Cloud) -> Int {
  light.star_at_least(filter, form.band(filter).target, airmass, cloud) * 15 / 16
}

// The variance that the sky, the dark current and the readout put in the circle, in one exposure.
spec fn background_in(form: Form, filter: Filter, seeing: Seeing, seconds: Seconds) -> Int {
  current = light.sky_rate(filter, form.sky.moon) + light.dark_rate
  each_pixel = current * seconds + form.readout.noise * form.readout.noise * per_electron
  circle(light.image_width(filter, seeing)) * each_pixel
}

// A circle's area in whole pixels. Both it and pi are rounded up.
spec fn circle(radius: Int) -> Int {
  // Pi is a little under 355/113.
  claim result * light.width_units * light.width_units * 113 >= 355 * radius * radius

  (31_416 * radius * radius).ceil_div(10_000 * light.width_units * light.width_units)
}

// Whether signal / sqrt(signal + background + signal² / ceiling²) is at least `goal`, with both
// sides squared and the fractions cleared.
spec fn is_clear_of_noise(signal: Int, background: Int, pattern: Pattern, goal: Goal) -> Bool {
  ceiling = instrument.flat_field_precision * instrument.flat_field_precision * pattern.points
  signal * signal * ceiling
    >= goal * goal * ((signal + background) * per_electron * ceiling + signal * signal)
}

// In the softest seeing, at the highest airmass and under the thickest cloud.
pub fn Aperture.new(form: Form, filter: Filter) -> Aperture {
  claim every seconds: Seconds, count: Count {
    is_deep_enough(form, filter, seconds, count)
      == reaches(result, form.pattern, seconds, count, form.band(filter).goal)
  }

  sky = form.sky
  star = light.star_at_least(filter, form.band(filter).target, sky.highest_airmass(), sky.cloud)
  pixels = pixels_in_circle(light.image_width(filter, sky.softest_seeing()))
  poorest = Aperture {
    target: star * 15 / 16,
    sky: pixels * light.sky_rate(filter, sky.moon),
    dark: pixels * light.dark_rate,
    readout: pixels * form.readout.noise * form.readout.noise * per_electron,
  }

  prove every seconds: Seconds, count: Count {
    is_deep_enough(form, filter, seconds, count)
      == reaches(poorest, form.pattern, seconds, count, form.band(filter).goal)
  } by {
    only_the_poorest_matters(form, filter, seconds, count)
  }

  poorest
}

fn pixels_in_circle(radius: Int) -> Int {
  (31_416 * radius * radius).ceil_div(10_000 * light.width_units * light.width_units)
}

// The square of the signal-to-noise ratio that the flat field alone would allow.
pub fn squared_ceiling(pattern: Pattern) -> Int {
  instrument.flat_field_precision * instrument.flat_field_precision * pattern.points
}

// Whether exposures reach the goal in the one state of the sky that the aperture is for.
pub spec fn reaches(
  aperture: Aperture,
  pattern: Pattern,
  seconds: Int,
  count: Int,
  goal: Goal,
) -> Bool {
  signal = aperture.target * seconds * count
  background = (aperture.sky + aperture.dark) * seconds + aperture.readout
  is_clear_of_noise(signal, background * count, pattern, goal)
}

// The fewest exposures of this length that reach the goal, or none if the sequencer's most don't.
pub fn Aperture.fewest_exposures(self, pattern: Pattern, seconds: Seconds, goal: Goal) -> Count? {
  claim every count: Count {
    reaches(self, pattern, seconds, count, goal) == (result is some(fewest) and count >= fewest)
  }

  // Dividing `reaches` by the count leaves `count * signal * signal * margin >= need`.
  ceiling = squared_ceiling(pattern)
  margin = ceiling - goal * goal
  signal = i128(@target * seconds)
  variance = i128((@target + @sky + @dark) * seconds + @readout)
  need = variance * per_electron * ceiling * (goal * goal)
  prove need > 0
  prove every count: Count {
    reaches(self, pattern, seconds, count, goal) == (count * (signal * signal * margin) >= need)
  } by {
    divide_by_count(count, signal, variance, ceiling, goal)
  }

  // This comes before the product, which a large negative margin could overflow.
  if margin <= 0 { return none }
  gain = signal * signal * margin
  least = (need + gain - 1) / gain
  prove least >= 1 and every count: Count { (count * gain >= need) == (count >= least) }
  Count.of(least)
}

proof fn divide_by_count(count: Int, signal: Int, variance: Int, ceiling: Int, goal: Int) {
  require count >= 1

  spec squared = count * signal * count * signal
  spec surplus = count * signal * signal * (ceiling - goal * goal)
    - variance * per_electron * ceiling * goal * goal
  claim (squared * ceiling >= goal * goal * (count * variance * per_electron * ceiling + squared))
    == (surplus >= 0)

  // The two sides differ by a positive multiple of the surplus.
  prove squared * ceiling - goal * goal * (count * variance * per_electron * ceiling + squared)
    == count * surplus
}

// The noise in a set of exposures, for showing. Whether a goal is reached is decided exactly,
// above.
pub data Budget { aperture: Aperture, pattern: Pattern, exposures: Exposures }

// In electrons.
pub fn Budget.signal(self) -> F64 { @collected(@aperture.target) }

// In electrons squared.
pub fn Budget.variance(self, source: Source) -> F64 {
  match source {
    :target => @signal()
    :sky => @collected(@aperture.sky)
    :dark => @collected(@aperture.dark)
    :readout => F64(@aperture.readout) * F64(@exposures.count) / F64(per_electron)
    :flat_field => @signal() * @signal() / F64(squared_ceiling(@pattern))
  }
}

// In electrons.
pub fn Budget.noise(self) -> F64 { @total_variance().sqrt() }

pub fn Budget.signal_to_noise(self) -> F64 { @signal() / @noise() }

// A source's part of the variance, from 0 to 1.
pub fn Budget.share(self, source: Source) -> F64 { @variance(source) / @total_variance() }

pub fn Budget.dominant(self) -> Source {
  Source.all.max_by(source => @variance(source)) else panic("there are sources of noise")
}

fn Budget.total_variance(self) -> F64 { Source.all.sum(source => @variance(source)) }

fn Budget.collected(self, rate: Int) -> F64 {
  F64(rate) * F64(@exposures.seconds * @exposures.count) / F64(per_electron)
}
