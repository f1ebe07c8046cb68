// Finds the goals that the award buys, in proportion to those that were entered.
import arrays
import ./form { Band, Form, Goal }
import ./instrument { Filter }
import ./plan

// How far one filter has got. It takes no time if it's unwanted or unreachable.
data Share { goal: Goal, seconds: u32, is_rising: Bool }

// One for each filter, in the filters' order.
type Shares = [Share; 5]

// The form that's planned for. While fitting, it has the working goals in place of those entered.
pub fn working_form(entered: Form) -> Form {
  if not entered.is_fitting { return entered }
  var working = entered
  for at, share in share_out(entered) { working.bands[at].goal = share.goal }
  working
}

fn share_out(entered: Form) -> Shares {
  var shares = arrays.map(Filter.all, filter => starting_share(entered, filter))
  while furthest_behind(entered, shares) is some(filter) {
    shares[Int(filter)] = raised_or_finished(entered, shares, filter)
  }

  shares
}

fn starting_share(entered: Form, filter: Filter) -> Share {
  band = entered.band(filter)
  if not band.is_wanted {
    return Share { goal: band.goal, seconds: 0, is_rising: false }
  }

  goal = if band.is_held { band.goal } else { 1 }
  match price(entered, filter, goal) {
    some(seconds) => Share { goal, seconds, is_rising: not band.is_held }
    none => Share { goal, seconds: 0, is_rising: false }
  }
}

// Of the filters that are still rising, the first with the smallest fraction of its entered goal.
fn furthest_behind(entered: Form, shares: Shares) -> Filter? {
  var furthest: Filter? = none
  for filter in Filter.all {
    if not shares[Int(filter)].is_rising { continue }
    if furthest is some(other) and not is_behind(entered, shares, filter, other) { continue }
    furthest = filter
  }

  furthest
}

// The fractions are cross-multiplied, so that they're compared exactly.
fn is_behind(entered: Form, shares: Shares, filter: Filter, other: Filter) -> Bool {
  shares[Int(filter)].goal * entered.band(other).goal
    < shares[Int(other)].goal * entered.band(filter).goal
}

fn raised_or_finished(entered: Form, shares: Shares, filter: Filter) -> Share {
  share = shares[Int(filter)]
  goal = share.goal + 1
  rest = instrument.acquisition_seconds + shares.sum(each => Int(each.seconds)) - share.seconds
  if price(entered, filter, goal) is some(seconds) and rest + seconds <= entered.awarded_seconds() {
    return Share { goal, seconds, is_rising: true }
  }

  Share { ..share, is_rising: false }
}

// The seconds that a filter adds to the request with this goal, or none if it's unreachable.
fn price(entered: Form, filter: Filter, goal: Goal) -> u32? {
  var bands = entered.bands
  bands[Int(filter)].goal = goal

  // A pasted name may be long, so it isn't copied for each goal that's tried.
  tried = Form { pattern: entered.pattern, readout: entered.readout, sky: entered.sky, bands }
  :exposures(taken) = plan.choose(tried, filter) else return none
  u32(instrument.filter_change_seconds + plan.duration(tried, taken))
}
