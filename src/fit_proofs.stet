// What a fitted request promises, and then why that's so.
part of fit

// The award is overrun only if every goal is still the one that it started at.
pub proof fn overruns_only_at_the_start(entered: Form, filter: Filter) {
  require entered.is_fitting and entered.band(filter).is_wanted

  spec fitted = Request(entered)
  claim if fitted.total_seconds() * 100 > entered.awarded.units * 3600 {
    fitted.working.band(filter).goal == starting_goal(entered.band(filter))
  }

  total_is_the_prices(entered, fitted)
  shares_add_up(entered, share_out(entered), fitted.working, filter)
}

// If the working goals were entered with one that isn't held raised by 1, that one would be
// unreachable or the award would be overrun.
pub proof fn no_goal_could_be_raised(entered: Form, filter: Filter, raised: Form) {
  require entered.is_fitting and entered.band(filter).is_wanted and not entered.band(filter).is_held

  spec fitted = Request(entered)

  require differs_only_in_goals(raised, Form { ..entered, is_fitting: false })
  require every other in Filter.all {
    raised.band(other).goal == fitted.working.band(other).goal + if other == filter { 1 } else { 0 }
  }

  claim not plan.is_reachable(raised, filter)
    or Request(raised).total_seconds() * 100 > entered.awarded.units * 3600

  spec shares = share_out(entered)
  total_is_the_prices(entered, Request(raised))
  price_is_the_plans(entered, raised, filter)
  prove every other in Filter.all { is_sound(entered, shares, other) }
  shares_add_up(entered, shares, raised, filter)
}

// A form that fits as entered has no goal lowered.
pub proof fn lowers_nothing_that_fits(entered: Form, filter: Filter) {
  spec as_entered = Request(Form { ..entered, is_fitting: false })

  require as_entered.verdict() is :fits

  claim Request(entered).working.band(filter).goal >= entered.band(filter).goal

  total_is_the_prices(entered, as_entered)
  prove every other in Filter.all {
    if entered.band(other).is_wanted { cost(entered, other, entered.band(other).goal) > 0 }
  } by {
    price_is_the_plans(entered, as_entered.working, other)
  }

  prove is_affordable(entered)
}

// Fitting never raises a goal out of reach, so a filter is left out only at its starting goal.
pub proof fn leaves_out_only_at_the_start(entered: Form, filter: Filter) {
  require entered.is_fitting and entered.band(filter).is_wanted

  spec working = Request(entered).working
  claim plan.is_reachable(working, filter)
    or working.band(filter).goal == starting_goal(entered.band(filter))

  price_is_the_plans(entered, working, filter)
}

spec fn starting_goal(band: Band) -> Int {
  if band.is_held { band.goal } else { 1 }
}

// A goal's price, or 0 for a filter that would be left out.
spec fn cost(entered: Form, filter: Filter, goal: Int) -> Int {
  opaque

  claim result >= 0
  claim if result > 0 { entered.band(filter).is_wanted and goal < 300 }

  if not entered.band(filter).is_wanted { return 0 }
  tried = Goal.of(goal) else return 0
  price(entered, filter, tried) else 0
}

spec fn total(shares: Shares) -> Int {
  instrument.acquisition_seconds + shares.sum(share => share.seconds)
}

// The total with the goals of another form.
spec fn total_for(entered: Form, other: Form) -> Int {
  instrument.acquisition_seconds
    + Filter.all.sum(filter => cost(entered, filter, other.band(filter).goal))
}

spec fn total_if_raised(entered: Form, shares: Shares, filter: Filter) -> Int {
  share = shares[Int(filter)]
  total(shares) - share.seconds + cost(entered, filter, share.goal + 1)
}

spec fn could_rise(entered: Form, shares: Shares, filter: Filter) -> Bool {
  cost(entered, filter, shares[Int(filter)].goal + 1) > 0
    and total_if_raised(entered, shares, filter) <= entered.awarded_seconds()
}

// This holds of each filter at every step. The total never falls, so one that's finished can't
// find room later.
spec fn is_sound(entered: Form, shares: Shares, filter: Filter) -> Bool {
  band = entered.band(filter)
  share = shares[Int(filter)]
  is_free = band.is_wanted and not band.is_held
  share.seconds == cost(entered, filter, share.goal)
    and if is_free {
      (share.goal == 1 or total(shares) <= entered.awarded_seconds())
        and (share.goal == 1 or share.seconds > 0)
        and if share.is_rising {
          share.seconds > 0
        } else {
          not could_rise(entered, shares, filter)
        }
    } else {
      share.goal == band.goal and not share.is_rising
    }
}

// Whether the award buys every goal as it was entered.
spec fn is_affordable(entered: Form) -> Bool {
  total_for(entered, entered) <= entered.awarded_seconds() and every filter in Filter.all {
    if entered.band(filter).is_wanted { cost(entered, filter, entered.band(filter).goal) > 0 }
  }
}

// With such an award, a filter that's short of its entered goal is still rising, and no other has
// passed its own.
spec fn is_on_course(entered: Form, shares: Shares) -> Bool {
  every filter in Filter.all {
    if is_affordable(entered) and shares[Int(filter)].goal < entered.band(filter).goal {
      shares[Int(filter)].is_rising
        and every other in Filter.all { shares[Int(other)].goal <= entered.band(other).goal }
    }
  }
}

proof fn lower_goal_costs_no_more(entered: Form, filter: Filter, lower: Int, higher: Int) {
  claim if 1 <= lower <= higher and cost(entered, filter, higher) > 0 {
    0 < cost(entered, filter, lower) <= cost(entered, filter, higher)
  }

  if 1 <= lower <= higher and cost(entered, filter, higher) > 0 {
    plan.lower_goal_is_no_slower(
      trial(entered, filter, lower),
      trial(entered, filter, higher),
      filter,
    )
  }
}

proof fn price_is_the_plans(entered: Form, working: Form, filter: Filter) {
  require plan.is_same_observation(entered, working, filter)
  require working.band(filter).is_wanted == entered.band(filter).is_wanted
  claim cost(entered, filter, working.band(filter).goal) == request.time_for_filter(working, filter)

  spec tried = trial(entered, filter, working.band(filter).goal)
  plan.lower_goal_is_no_slower(tried, working, filter)
  plan.lower_goal_is_no_slower(working, tried, filter)
}

proof fn total_is_the_prices(entered: Form, planned: Request) {
  require differs_only_in_goals(planned.working, Form {
    ..entered,
    is_fitting: planned.working.is_fitting,
  })

  claim planned.total_seconds() == total_for(entered, planned.working)
    or (planned.runs.is_empty()
      and total_for(entered, planned.working) == instrument.acquisition_seconds)

  prove every filter in Filter.all {
    cost(entered, filter, planned.working.band(filter).goal)
      == request.time_for_filter(planned.working, filter)
  } by {
    price_is_the_plans(entered, planned.working, filter)
  }
}

// The total for a form that has the shares' goals in every filter but this one.
proof fn shares_add_up(entered: Form, shares: Shares, working: Form, filter: Filter) {
  require every other in Filter.all {
    other == filter or shares[Int(other)].seconds == cost(entered, other, working.band(other).goal)
  }

  claim total_for(entered, working)
    == total(shares)
      - shares[Int(filter)].seconds
      + cost(entered, filter, working.band(filter).goal)
}

// Whether `after` is `before` with this filter raised if it could be, and otherwise finished.
spec fn is_step(entered: Form, before: Shares, filter: Filter, after: Shares) -> Bool {
  every other in Filter.all {
    if other == filter {
      is_next_share(entered, before, filter, after[Int(other)])
    } else {
      after[Int(other)] == before[Int(other)]
    }
  }
}

spec fn is_next_share(entered: Form, shares: Shares, filter: Filter, next: Share) -> Bool {
  rises = could_rise(entered, shares, filter)
  next.goal == shares[Int(filter)].goal + (if rises { 1 } else { 0 })
    and next.seconds == cost(entered, filter, next.goal)
    and next.is_rising == rises
}

proof fn step_stays_sound(entered: Form, before: Shares, filter: Filter, after: Shares) {
  require before[Int(filter)].is_rising and is_step(entered, before, filter, after)
  require every other in Filter.all { is_sound(entered, before, other) }
  claim every other in Filter.all { is_sound(entered, after, other) }

  spec goal = before[Int(filter)].goal
  lower_goal_costs_no_more(entered, filter, goal, goal + 1)
  prove total(after) == total(before) - before[Int(filter)].seconds + after[Int(filter)].seconds
}

proof fn step_stays_on_course(entered: Form, before: Shares, filter: Filter, after: Shares) {
  require furthest_behind(entered, before) == filter and is_step(entered, before, filter, after)
  require every other in Filter.all { is_sound(entered, before, other) }
  require is_on_course(entered, before)
  claim is_on_course(entered, after)

  spec goal = before[Int(filter)].goal
  if goal >= entered.band(filter).goal {
    // The furthest behind has its entered goal, so all that are rising have theirs.
    prove every other in Filter.all {
      if before[Int(other)].is_rising { before[Int(other)].goal >= entered.band(other).goal }
    }
  } else if is_affordable(entered) {
    // No goal would pass the one entered, so the award buys the step.
    lower_goal_costs_no_more(entered, filter, goal + 1, entered.band(filter).goal)
    prove every other in Filter.all {
      before[Int(other)].seconds <= cost(entered, other, entered.band(other).goal)
    } by {
      lower_goal_costs_no_more(entered, other, before[Int(other)].goal, entered.band(other).goal)
    }

    prove could_rise(entered, before, filter)
  }
}
