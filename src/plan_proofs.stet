// Why a lengthened plan reaches its goal, and why no other with exposures as long is quicker.
//
// That keeps a lower goal from ever costing more than a higher one, which fitting relies on. The
// proof of that comes last.
part of plan

proof fn lengthening_wastes_nothing(
  form: Form,
  aperture: Aperture,
  goal: Goal,
  longest: Seconds,
  found: Exposures,
) {
  require is_best_up_to(form, aperture, goal, longest, found)

  spec even = lengthened(found, longest)
  claim noise.reaches(aperture, form.pattern, even.seconds, even.count, goal)
  claim every seconds in min(even_seconds, longest)..=longest, count: Count {
    if completes(aperture, form.pattern, goal, seconds, count) {
      is_no_worse(form, even, seconds, count)
    }
  }

  noise.as_much_time_in_fewer_is_enough(aperture, form.pattern, found, even, goal)
  if found.seconds < min(even_seconds, longest) {
    prove every seconds in min(even_seconds, longest)..=longest, count: Count {
      if completes(aperture, form.pattern, goal, seconds, count) {
        is_no_worse(form, even, seconds, count)
      }
    } by {
      short_plan_has_the_fewest(form, aperture, goal, longest, found, Exposures { seconds, count })
    }
  }
}

spec fn is_best_up_to(
  form: Form,
  aperture: Aperture,
  goal: Goal,
  longest: Seconds,
  found: Exposures,
) -> Bool {
  found.seconds <= longest
    and completes(aperture, form.pattern, goal, found.seconds, found.count)
    and every seconds in 1..=longest, count: Count {
      if completes(aperture, form.pattern, goal, seconds, count) {
        is_no_worse(form, found, seconds, count)
      }
    }
}

// A readout takes longer than a short exposure. So if fewer exposures could reach the goal, sharing
// the same time among fewer would have been quicker.
proof fn short_plan_has_the_fewest(
  form: Form,
  aperture: Aperture,
  goal: Goal,
  longest: Seconds,
  found: Exposures,
  other: Exposures,
) {
  require is_best_up_to(form, aperture, goal, longest, found)
  require found.seconds < min(even_seconds, longest) and other.seconds <= longest
  require completes(aperture, form.pattern, goal, other.seconds, other.count)
  claim found.count <= other.count

  if other.count < found.count {
    spec fewer = condensed(form, found, other)
    if fewer.seconds <= other.seconds {
      noise.as_much_time_in_fewer_is_enough(aperture, form.pattern, found, fewer, goal)

      // This is the contradiction, since `fewer` is quicker.
      prove is_no_worse(form, found, fewer.seconds, fewer.count)
    } else {
      // So is this, since `other` is then quicker still.
      prove is_no_worse(form, found, other.seconds, other.count)
    }
  }
}

// At least as much time on the target in fewer cycles, each as little longer as it can be.
spec fn condensed(form: Form, found: Exposures, other: Exposures) -> Exposures {
  opaque

  require found.seconds < even_seconds and other.count < found.count
  require found.count % form.pattern.points == 0 and other.count % form.pattern.points == 0
  claim result.count < found.count and result.count % form.pattern.points == 0
  claim result.seconds * result.count >= found.seconds * found.count
  claim duration(form, result) < duration(form, found)
  claim result.seconds == found.seconds + 1 or result.count >= other.count

  cycles = found.count / form.pattern.points
  kept = cycles - max(cycles / (found.seconds + 1), 1)
  Exposures { seconds: (found.seconds * cycles).ceil_div(kept), count: kept * form.pattern.points }
}

// Whether two forms observe the same stars in the same way through this filter.
pub spec fn is_same_observation(form: Form, other: Form, filter: Filter) -> Bool {
  form.pattern == other.pattern
    and form.readout == other.readout
    and form.sky == other.sky
    and form.band(filter).target == other.band(filter).target
    and form.band(filter).neighbor == other.band(filter).neighbor
}

pub proof fn lower_goal_is_no_slower(lower: Form, higher: Form, filter: Filter) {
  require is_same_observation(lower, higher, filter)
  require lower.band(filter).goal <= higher.band(filter).goal
  claim if choose(higher, filter) is :exposures(more) {
    choose(lower, filter) is :exposures(less) and duration(lower, less) <= duration(higher, more)
  }

  if choose(higher, filter) is :exposures(more) {
    prove Aperture(lower, filter) == Aperture(higher, filter)
    prove longest_allowed(lower, filter) == longest_allowed(higher, filter)
    noise.lower_goal_is_reached(
      Aperture(higher, filter),
      higher.pattern,
      more.seconds,
      more.count,
      lower.band(filter).goal,
      higher.band(filter).goal,
    )
    prove would_do(lower, filter, more.seconds, more.count)
    prove is_long_enough(lower, filter, more.seconds)
  }
}
