// The terms that a plan's claims are written in.
part of plan

// The rule says that exposures are lengthened to 10 s. That's written here again, and not taken
// from the instrument's tables as the code's is, so that a slip in those fails the proof.
const even_seconds = 10

// Whether these exposures would do: they're safe, they finish the pattern and they reach the goal.
pub spec fn would_do(form: Form, filter: Filter, seconds: Seconds, count: Count) -> Bool {
  saturation.is_safe(filter, form.band(filter), form.sky, seconds)
    and count % form.pattern.points == 0
    and noise.is_deep_enough(form, filter, seconds, count)
}

// Whether any length and count that the instrument allows would do.
pub spec fn is_reachable(form: Form, filter: Filter) -> Bool {
  any seconds: Seconds, count: Count { would_do(form, filter, seconds, count) }
}

// Whether exposures finish the pattern and reach the goal, whether or not they're safe.
spec fn completes(
  aperture: Aperture,
  pattern: Pattern,
  goal: Goal,
  seconds: Int,
  count: Int,
) -> Bool {
  count % pattern.points == 0 and noise.reaches(aperture, pattern, seconds, count, goal)
}

// Whether exposures need no lengthening: they're at least 10 s, or another second isn't safe.
spec fn is_long_enough(form: Form, filter: Filter, seconds: Seconds) -> Bool {
  seconds >= even_seconds
    or not saturation.is_safe(filter, form.band(filter), form.sky, seconds + 1)
}

// Whether these are the quickest exposures that would do, however short they are.
spec fn is_quickest(form: Form, filter: Filter, found: Exposures) -> Bool {
  would_do(form, filter, found.seconds, found.count) and every seconds: Seconds, count: Count {
    if would_do(form, filter, seconds, count) { is_no_worse(form, found, seconds, count) }
  }
}

// Whether `found` is quicker than these exposures, or as quick with exposures at least as long.
spec fn is_no_worse(form: Form, found: Exposures, seconds: Seconds, count: Count) -> Bool {
  other = count * cadence(form, seconds)
  duration(form, found) < other or (duration(form, found) == other and found.seconds >= seconds)
}

// Whether what an obstacle tells the astronomer is so, and none that's listed before it applies.
spec fn explains(form: Form, filter: Filter, obstacle: Obstacle) -> Bool {
  band = form.band(filter)
  can_expose = saturation.is_safe(filter, band, form.sky, 1)
  precision = instrument.flat_field_precision
  is_under_ceiling = band.goal * band.goal < precision * precision * form.pattern.points
  match obstacle {
    :too_bright => not can_expose
    :flat_field => can_expose and not is_under_ceiling
    :too_faint(most) => can_expose and is_under_ceiling and is_the_most(form, filter, most)
  }
}

// Whether these are the longest exposures that are safe, and the most that make whole patterns.
spec fn is_the_most(form: Form, filter: Filter, most: Exposures) -> Bool {
  most.count % form.pattern.points == 0
    and most.count + form.pattern.points > instrument.most_exposures
    and every seconds: Seconds {
      saturation.is_safe(filter, form.band(filter), form.sky, seconds) == (seconds <= most.seconds)
    }
}
