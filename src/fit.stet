// Finds the goals that the award buys, in proportion to those that were entered.
part fit_proofs

import ./form { Band, Form, Goal }
import ./instrument { Filter }
import ./plan
import ./request { Request }

// How far one filter has got. It takes no time if it's unwanted or unreachable.
data Share { goal: Goal, seconds: u32, is_rising: Bool }

// One for each filter, in the filters' order.
type Shares = [Share; 5]

// Whether two forms are the same in all but their goals.
pub spec fn differs_only_in_goals(working: Form, entered: Form) -> Bool {
  working == Form { ..entered, bands: working.bands } and every filter in Filter.all {
    working.band(filter) == Band { ..entered.band(filter), goal: working.band(filter).goal }
  }
}

// The form that's planned for. While fitting, it has the working goals in place of those entered.
pub fn working_form(entered: Form) -> Form {
  claim never panics
  claim terminates
  claim differs_only_in_goals(result, entered)
  claim if entered.is_fitting {
    every filter in Filter.all {
      result.band(filter).goal == share_out(entered)[Int(filter)].goal
    }
  } else {
    identical(result, entered)
  }

  if not entered.is_fitting { return entered }
  var working = entered
  for at, share in share_out(entered) { working.bands[at].goal = share.goal }
  working
}

fn share_out(entered: Form) -> Shares {
  claim never panics
  claim terminates
  claim every filter in Filter.all {
    is_sound(entered, result, filter) and not result[Int(filter)].is_rising
  }

  claim is_on_course(entered, result)

  var shares = [Share { goal: 1, seconds: 0, is_rising: false }; 5]
  for at, filter in Filter.all { shares[at] = starting_share(entered, filter) }
  while furthest_behind(entered, shares) is some(filter) {
    // Each share has its goal's price, and one that's finished has no room to rise.
    invariant every other in Filter.all { is_sound(entered, shares, other) }

    // If the form fits as entered, no goal passes its entered one until all have reached theirs.
    invariant is_on_course(entered, shares)

    // Each step raises a goal or finishes its filter. 1001 is one more than the highest Goal, so a
    // filter that's still rising counts for at least 1, and finishing it lowers the sum too.
    decreases shares.sum(share => if share.is_rising { 1001 - share.goal } else { 0 })

    spec before = shares
    shares[Int(filter)] = raised_or_finished(entered, shares, filter)
    proof step_stays_sound(entered, before, filter, shares)
    proof step_stays_on_course(entered, before, filter, shares)
  }

  shares
}

fn starting_share(entered: Form, filter: Filter) -> Share {
  spec given = entered.band(filter)
  claim result.goal == if given.is_wanted { starting_goal(given) } else { given.goal }
  claim result.seconds == cost(entered, filter, result.goal)
  claim result.is_rising == (result.seconds > 0 and not given.is_held)
  claim if result.seconds == 0 {
    every higher: Int {
      if higher >= result.goal { cost(entered, filter, higher) == 0 }
    }
  }

  prove every higher: Int {
    if higher >= starting_goal(given) and cost(entered, filter, higher) > 0 {
      cost(entered, filter, starting_goal(given)) > 0
    }
  } by {
    lower_goal_costs_no_more(entered, filter, starting_goal(given), higher)
  }

  band = entered.band(filter)
  if not band.is_wanted {
    return Share { goal: band.goal, seconds: 0, is_rising: false }
  }

  goal = if band.is_held { band.goal } else { 1 }
  match price(entered, filter, goal) {
    some(seconds) => Share { goal, seconds, is_rising: not band.is_held }
    none => Share { goal, seconds: 0, is_rising: false }
  }
}

// Of the filters that are still rising, the first with the smallest fraction of its entered goal.
fn furthest_behind(entered: Form, shares: Shares) -> Filter? {
  claim if result is some(chosen) { shares[Int(chosen)].is_rising }
  claim every other in Filter.all {
    if shares[Int(other)].is_rising {
      result is some(chosen) and not is_behind(entered, shares, other, chosen)
    }
  }

  var furthest: Filter? = none
  for filter in Filter.all {
    if not shares[Int(filter)].is_rising { continue }
    if furthest is some(other) and not is_behind(entered, shares, filter, other) { continue }
    furthest = filter
  }

  furthest
}

// The fractions are cross-multiplied, so that they're compared exactly.
fn is_behind(entered: Form, shares: Shares, filter: Filter, other: Filter) -> Bool {
  shares[Int(filter)].goal * entered.band(other).goal
    < shares[Int(other)].goal * entered.band(filter).goal
}

fn raised_or_finished(entered: Form, shares: Shares, filter: Filter) -> Share {
  proved require is_sound(entered, shares, filter) and shares[Int(filter)].is_rising
  claim is_next_share(entered, shares, filter, result)

  share = shares[Int(filter)]
  goal = share.goal + 1
  rest = instrument.acquisition_seconds + shares.sum(each => Int(each.seconds)) - share.seconds
  if price(entered, filter, goal) is some(seconds) and rest + seconds <= entered.awarded_seconds() {
    return Share { goal, seconds, is_rising: true }
  }

  Share { ..share, is_rising: false }
}

// The seconds that a filter adds to the request with this goal, or none if it's unreachable.
fn price(entered: Form, filter: Filter, goal: Goal) -> u32? {
  tried = trial(entered, filter, goal)
  :exposures(taken) = plan.choose(tried, filter) else return none
  u32(instrument.filter_change_seconds + plan.duration(tried, taken))
}

// The form with another goal for this filter. A pasted name may be long, so that's left out.
fn trial(entered: Form, filter: Filter, goal: Goal) -> Form {
  var bands = entered.bands
  bands[Int(filter)].goal = goal
  Form { pattern: entered.pattern, readout: entered.readout, sky: entered.sky, bands }
}
