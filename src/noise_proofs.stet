// Why exposures that reach their goal in the poorest conditions reach it in all the others, and
// reach any lower goal, and still reach it if they're lengthened.
part of noise

proof fn only_the_poorest_matters(form: Form, filter: Filter, seconds: Seconds, count: Count) {
  spec softest = max(form.sky.seeing_from, form.sky.seeing_to)
  spec highest = max(form.sky.airmass_from, form.sky.airmass_to)
  spec faintest = signal_in(form, filter, highest, form.sky.cloud) * seconds * count
  spec noisiest = background_in(form, filter, softest, seconds) * count
  spec goal = form.band(filter).goal
  claim is_deep_enough(form, filter, seconds, count)
    == is_clear_of_noise(faintest, noisiest, form.pattern, goal)

  if is_clear_of_noise(faintest, noisiest, form.pattern, goal) {
    prove every seeing: Seeing, airmass: Airmass, cloud: Cloud {
      if seeing <= softest and airmass <= highest and cloud <= form.sky.cloud {
        reaches_in(form, filter, seconds, count, seeing, airmass, cloud)
      }
    } by {
      clearer_gives_more_signal(form, filter, airmass, cloud, highest, form.sky.cloud)
      sharper_gives_less_background(form, filter, seeing, softest, seconds)
      spec signal = signal_in(form, filter, airmass, cloud) * seconds * count
      spec background = background_in(form, filter, seeing, seconds) * count
      brighter_and_quieter_is_clearer(faintest, noisiest, signal, background, form.pattern, goal)
    }
  }
}

proof fn clearer_gives_more_signal(
  form: Form,
  filter: Filter,
  airmass: Airmass,
  cloud: Cloud,
  highest: Airmass,
  thickest: Cloud,
) {
  require airmass <= highest and cloud <= thickest
  claim 0 < signal_in(form, filter, highest, thickest) <= signal_in(form, filter, airmass, cloud)
}

proof fn sharper_gives_less_background(
  form: Form,
  filter: Filter,
  seeing: Seeing,
  softest: Seeing,
  seconds: Seconds,
) {
  require seeing <= softest
  claim 0
    <= background_in(form, filter, seeing, seconds)
    <= background_in(form, filter, softest, seconds)

  spec narrow = light.image_width(filter, seeing)
  spec wide = light.image_width(filter, softest)
  prove 0 < narrow <= wide
  prove narrow * narrow <= wide * wide
}

proof fn brighter_and_quieter_is_clearer(
  signal: Int,
  background: Int,
  brighter: Int,
  quieter: Int,
  pattern: Pattern,
  goal: Goal,
) {
  require 0 < signal <= brighter and 0 <= quieter <= background
  require is_clear_of_noise(signal, background, pattern, goal)
  claim is_clear_of_noise(brighter, quieter, pattern, goal)

  // The goal is met when `signal * (signal * margin - weight) >= weight * background`.
  spec margin = squared_ceiling(pattern) - goal * goal
  spec weight = goal * goal * per_electron * squared_ceiling(pattern)
  product_grows(signal, background, brighter, quieter, margin, weight)
}

proof fn product_grows(
  signal: Int,
  background: Int,
  brighter: Int,
  quieter: Int,
  margin: Int,
  weight: Int,
) {
  require 0 < signal <= brighter and 0 <= quieter <= background and weight > 0
  require signal * (signal * margin - weight) >= weight * background
  claim brighter * (brighter * margin - weight) >= weight * quieter
}

pub proof fn lower_goal_is_reached(
  aperture: Aperture,
  pattern: Pattern,
  seconds: Seconds,
  count: Count,
  lower: Goal,
  goal: Goal,
) {
  require lower <= goal and reaches(aperture, pattern, seconds, count, goal)
  claim reaches(aperture, pattern, seconds, count, lower)

  spec signal = aperture.target * seconds * count
  spec background = ((aperture.sky + aperture.dark) * seconds + aperture.readout) * count
  lower_goal_is_clearer(signal, background, pattern, lower, goal)
}

proof fn lower_goal_is_clearer(
  signal: Int,
  background: Int,
  pattern: Pattern,
  lower: Goal,
  goal: Goal,
) {
  require signal > 0 and background >= 0 and lower <= goal
  require is_clear_of_noise(signal, background, pattern, goal)
  claim is_clear_of_noise(signal, background, pattern, lower)

  prove lower * lower <= goal * goal
}

pub proof fn as_much_time_in_fewer_is_enough(
  aperture: Aperture,
  pattern: Pattern,
  taken: Exposures,
  other: Exposures,
  goal: Goal,
) {
  require reaches(aperture, pattern, taken.seconds, taken.count, goal)
  require other.seconds * other.count >= taken.seconds * taken.count and other.count <= taken.count
  claim reaches(aperture, pattern, other.seconds, other.count, goal)

  // The goal is met when `time * (time * gain - loss) >= reading * count`.
  spec weight = goal * goal * per_electron * squared_ceiling(pattern)
  spec gain = aperture.target * aperture.target * (squared_ceiling(pattern) - goal * goal)
  spec loss = weight * (aperture.target + aperture.sky + aperture.dark)
  spec reading = weight * aperture.readout
  spec time = taken.seconds * taken.count
  spec more = other.seconds * other.count
  prove time * (time * gain - loss) >= reading * taken.count
  time_pays(time, more, gain, loss)
  prove more * (more * gain - loss) >= reading * other.count
}

proof fn time_pays(time: Int, more: Int, gain: Int, loss: Int) {
  require 0 < time <= more and loss >= 0 and time * (time * gain - loss) >= 0
  claim more * (more * gain - loss) >= time * (time * gain - loss)
}
