// Chooses the length and the number of exposures for one filter.
part plan_specs, plan_proofs

import ./form { Form, Goal }
import ./instrument { Filter, Pattern }
import ./noise { Aperture, Count, Exposures, Seconds }
import ./saturation

pub type Plan = exposures(Exposures) | unreachable(Obstacle)

pub type Obstacle =
  // Even the shortest exposure overloads the detector.
  | too_bright
  // The flat field's error alone is more than the goal allows.
  | flat_field
  // This is the most that can be taken, and it falls short.
  | too_faint(Exposures)

pub fn choose(form: Form, filter: Filter) -> Plan {
  claim never panics
  claim terminates

  // The astronomer's rules come first. A plan is safe, finishes the pattern and reaches the goal.
  claim if result is :exposures(chosen) { would_do(form, filter, chosen.seconds, chosen.count) }

  // A goal is called unreachable just when it is, and the obstacle that's named is real.
  claim (result is :exposures(_)) == is_reachable(form, filter)
  claim if result is :unreachable(obstacle) { explains(form, filter, obstacle) }

  // A plan has the quickest plan's count, and its length too unless that's under 10 s.
  claim if result is :exposures(chosen) {
    is_long_enough(form, filter, chosen.seconds) and any seconds: Seconds {
      is_quickest(form, filter, Exposures { seconds, count: chosen.count })
        and seconds <= chosen.seconds <= max(seconds, even_seconds)
    }
  }

  // Of two plans that take the same time, it's the one with longer exposures.
  claim every seconds: Seconds, count: Count {
    if result is :exposures(chosen)
        and would_do(form, filter, seconds, count)
        and seconds > chosen.seconds {
      chosen.count * cadence(form, chosen.seconds) < count * cadence(form, seconds)
    }
  }

  // The last two claims are for fitting. A plan is no slower than any that needs no lengthening,
  // which is why a lower goal never costs more than a higher one.
  claim every seconds: Seconds, count: Count {
    if would_do(form, filter, seconds, count) and is_long_enough(form, filter, seconds) {
      result is :exposures(chosen)
        and chosen.count * cadence(form, chosen.seconds) <= count * cadence(form, seconds)
    }
  }

  // The flat field keeps S/N under 300 even with the most points. So a goal that has a plan can
  // be raised by 1, and still be a Goal.
  claim if result is :exposures(_) { form.band(filter).goal < 300 }

  band = form.band(filter)
  longest = longest_allowed(form, filter)
  if longest == 0 { return :unreachable(:too_bright) }

  if quickest(form, Aperture(form, filter), band.goal, longest) is some(found) {
    prove band.goal < 300
    proof lengthening_wastes_nothing(form, Aperture(form, filter), band.goal, longest, found)
    prove is_quickest(form, filter, found)
    return :exposures(lengthened(found, longest))
  }

  if band.goal * band.goal >= noise.squared_ceiling(form.pattern) {
    return :unreachable(:flat_field)
  }

  most = instrument.most_exposures - instrument.most_exposures % form.pattern.points
  :unreachable(:too_faint(Exposures { seconds: longest, count: most }))
}

// The longest exposure that both the detector and the shutter allow, or 0 if there's none.
pub fn longest_allowed(form: Form, filter: Filter) -> Size {
  claim result <= instrument.longest_exposure
  claim every seconds: Seconds {
    saturation.is_safe(filter, form.band(filter), form.sky, seconds) == (seconds <= result)
  }

  min(saturation.safe_seconds(filter, form.band(filter), form.sky), instrument.longest_exposure)
}

// Tries every length, since whole patterns make the time jump about as the length grows. Of two
// that take the same time, the one with longer exposures wins, as it loses less to overheads.
fn quickest(form: Form, aperture: Aperture, goal: Goal, longest: Seconds) -> Exposures? {
  claim if result is some(found) {
    found.seconds <= longest and completes(aperture, form.pattern, goal, found.seconds, found.count)
  }

  claim every seconds in 1..=longest, count: Count {
    if completes(aperture, form.pattern, goal, seconds, count) {
      result is some(found) and is_no_worse(form, found, seconds, count)
    }
  }

  var best: Exposures? = none
  for seconds in 1..longest + 1 {
    invariant if best is some(found) {
      found.seconds < seconds
        and completes(aperture, form.pattern, goal, found.seconds, found.count)
    }

    invariant every tried in 1..seconds, count: Count {
      if completes(aperture, form.pattern, goal, tried, count) {
        best is some(found) and is_no_worse(form, found, tried, count)
      }
    }

    count = fewest_in_whole_patterns(aperture, form.pattern, seconds, goal) else continue
    candidate = Exposures { seconds, count }
    if best is some(found) and duration(form, found) < duration(form, candidate) { continue }
    best = candidate
  }

  best
}

fn fewest_in_whole_patterns(
  aperture: Aperture,
  pattern: Pattern,
  seconds: Seconds,
  goal: Goal,
) -> Count? {
  claim if result is some(fewest) { completes(aperture, pattern, goal, seconds, fewest) }

  claim every count: Count {
    if completes(aperture, pattern, goal, seconds, count) {
      result is some(fewest) and fewest <= count
    }
  }

  needed = try aperture.fewest_exposures(pattern, seconds, goal)
  Count.of(needed.round_up(pattern.points))
}

// Short exposures are lengthened so that they're evenly lit, but never past what's safe.
fn lengthened(exposures: Exposures, longest: Seconds) -> Exposures {
  shortest = min(instrument.shortest_even_exposure, longest)
  Exposures { ..exposures, seconds: max(exposures.seconds, shortest) }
}

// Returns true if the exposures are too short to be evenly lit. A plan is left that short only when
// the detector's limit allows no more.
pub fn may_be_uneven(exposures: Exposures) -> Bool {
  exposures.seconds < instrument.shortest_even_exposure
}

// The time that the exposures take, with their readouts and offsets.
pub fn duration(form: Form, exposures: Exposures) -> Int {
  exposures.count * cadence(form, exposures.seconds)
}

// The time from the start of one exposure to the start of the next.
pub fn cadence(form: Form, seconds: Seconds) -> Int {
  seconds + form.readout.seconds + offset_seconds(form.pattern)
}

// The telescope moves after every exposure. The last move of a cycle returns to the first point.
pub fn offset_seconds(pattern: Pattern) -> Int {
  if pattern.points > 1 { instrument.offset_seconds } else { 0 }
}
