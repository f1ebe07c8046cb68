// A whole request: the operator's sequence, how long it takes, and whether that fits the award.
import ./fit
import ./form { Form }
import ./instrument { Filter }
import ./noise { Exposures }
import ./plan { Obstacle, Plan }

// The exposures through one filter.
pub data FilterRun { filter: Filter, exposures: Exposures }

// A filter that's wanted, and why its goal can't be reached.
pub data Refusal { filter: Filter, obstacle: Obstacle }

pub type Request {
  pub readonly entered: Form,
  // What's planned for. While fitting, this has the working goals in place of those entered.
  pub readonly working: Form,
  pub readonly runs: List<FilterRun>,
  pub readonly refusals: List<Refusal>,
}
  claim every run in @runs {
    plan.would_do(@working, run.filter, run.exposures.seconds, run.exposures.count)
  }

  // Fitting changes nothing but the goals of filters that are wanted and not held.
  claim fit.differs_only_in_goals(@working, @entered)
  claim every filter in Filter.all {
    band = @entered.band(filter)
    if not @entered.is_fitting or not band.is_wanted or band.is_held {
      @working.band(filter).goal == band.goal
    }
  }

  claim every refusal in @refusals { not plan.is_reachable(@working, refusal.filter) }

  // Each filter that's wanted is run or refused, once, and no other is.
  claim every filter in Filter.all {
    mentions(@runs, @refusals, filter) == if @working.band(filter).is_wanted { 1 } else { 0 }
  }

  // The runs take as long as the chosen plans for the filters that are wanted.
  claim @runs.sum(run => time_for_run(@working, run))
    == Filter.all.sum(filter => time_for_filter(@working, filter))

  // The filters are run in their own order. The limit keeps sums of their times from overflowing.
  claim @runs.size <= Filter.all.size
  claim every at in 1..@runs.size { Int(@runs[at - 1].filter) < Int(@runs[at].filter) }

spec fn mentions(runs: [FilterRun], refusals: [Refusal], filter: Filter) -> Int {
  runs.count(run => run.filter == filter) + refusals.count(refusal => refusal.filter == filter)
}

pub type Action = acquire | change_filter(Filter) | expose(FilterRun)
pub data Step { action: Action, seconds: u32 }

// What the time is spent on.
pub table Expense | title: Str {
  exposure        | "Exposure"
  readout         | "Readout"
  offsets         | "Pattern offsets"
  filter_changes  | "Filter changes"
  acquisition     | "Acquisition"
}

pub type Verdict = empty | incomplete | too_long | reduced | fits

pub fn Request.new(entered: Form) -> Request {
  claim never panics
  claim identical(result.entered, entered) and identical(result.working, fit.working_form(entered))
  claim if not entered.is_fitting { identical(result.working, entered) }
  claim every run in result.runs {
    plan.choose(result.working, run.filter) == :exposures(run.exposures)
  }

  claim every refusal in result.refusals {
    plan.choose(result.working, refusal.filter) == :unreachable(refusal.obstacle)
  }

  working = fit.working_form(entered)
  var runs = List<FilterRun>(), refusals = List<Refusal>()
  for done, filter in Filter.all {
    invariant every other in Filter.all {
      mentions(runs, refusals, other)
        == if Int(other) < done and working.band(other).is_wanted { 1 } else { 0 }
    }

    invariant runs.sum(run => time_for_run(working, run))
      == Filter.all[..done].sum(earlier => time_for_filter(working, earlier))
    invariant runs.size <= done and every run in runs { Int(run.filter) < done }

    if not working.band(filter).is_wanted { continue }
    match plan.choose(working, filter) {
      :exposures(exposures) => runs.push(FilterRun { filter, exposures })
      :unreachable(obstacle) => refusals.push(Refusal { filter, obstacle })
    }
  }

  Request { entered, working, runs, refusals }
}

// What became of a filter, or none if it isn't wanted. The screen and the report both read this.
pub fn Request.outcome(self, filter: Filter) -> Plan? {
  claim match result {
    some(:exposures(exposures)) => @runs.has(FilterRun { filter, exposures })
    some(:unreachable(obstacle)) => @refusals.has(Refusal { filter, obstacle })
    none => not @working.band(filter).is_wanted
  }

  if @runs.first_where(run => run.filter == filter) is some(run) {
    return :exposures(run.exposures)
  }

  refusal = try @refusals.first_where(refusal => refusal.filter == filter)
  :unreachable(refusal.obstacle)
}

// The operator's sequence. The wheel may be anywhere at the start, so the first filter is changed
// to as well. With nothing to expose, there's nothing to acquire either.
pub fn Request.steps(self) -> List<Step> {
  claim result.sum(step => step.seconds) == time_needed(@working, @runs)
  claim if @runs.is_empty() { result.is_empty() } else { is_sequence(result, @working, @runs) }

  // No step exposes for too long, or through a filter that it wasn't planned for.
  claim every at, step in result {
    if step.action is :expose(run) {
      at > 0
        and result[at - 1].action == :change_filter(run.filter)
        and plan.would_do(@working, run.filter, run.exposures.seconds, run.exposures.count)
    }
  }

  if @runs.is_empty() { return [] }
  var steps: List<Step> = [Step { action: :acquire, seconds: instrument.acquisition_seconds }]
  for done, run in @runs {
    invariant steps.sum(step => step.seconds)
      == instrument.acquisition_seconds
        + @runs[..done].sum(earlier => time_for_run(@working, earlier))
    invariant is_sequence(steps, @working, @runs[..done])

    steps.push(Step {
      action: :change_filter(run.filter),
      seconds: instrument.filter_change_seconds,
    })

    steps.push(Step { action: :expose(run), seconds: u32(plan.duration(@working, run.exposures)) })
  }

  steps
}

// Whether the steps are the acquisition, and then each run after the change to its own filter, with
// nothing else, and each with its own time.
spec fn is_sequence(steps: [Step], form: Form, runs: [FilterRun]) -> Bool {
  steps.size == 1 + 2 * runs.size
    and steps[0] == Step { action: :acquire, seconds: instrument.acquisition_seconds }
    and every at, run in runs {
      change = steps[2 * at + 1]
      exposure = steps[2 * at + 2]
      change.action == :change_filter(run.filter)
        and change.seconds == instrument.filter_change_seconds
        and exposure.action == :expose(run)
        and change.seconds + exposure.seconds == time_for_run(form, run)
    }
}

// Every second that the telescope is busy, straight from the instrument's tables.
pub spec fn time_needed(form: Form, runs: [FilterRun]) -> Int {
  if runs.size == 0 { return 0 }
  instrument.acquisition_seconds + runs.sum(run => time_for_run(form, run))
}

spec fn time_for_run(form: Form, run: FilterRun) -> Int {
  count = run.exposures.count
  moves = if form.pattern is :stare { 0 } else { count }
  instrument.filter_change_seconds
    + count * run.exposures.seconds
    + count * form.readout.seconds
    + moves * instrument.offset_seconds
}

// A filter that's unwanted or unreachable takes no time.
pub spec fn time_for_filter(form: Form, filter: Filter) -> Int {
  opaque

  claim result >= 0
  claim (result > 0) == (form.band(filter).is_wanted and plan.is_reachable(form, filter))

  if form.band(filter).is_wanted and plan.choose(form, filter) is :exposures(exposures) {
    time_for_run(form, FilterRun { filter, exposures })
  } else {
    0
  }
}

pub fn Request.total_seconds(self) -> Int {
  claim never panics
  claim result == time_needed(@working, @runs)

  @steps().sum(step => step.seconds)
}

pub fn Request.seconds_on(self, expense: Expense) -> Int {
  claim never panics

  count = @runs.sum(run => run.exposures.count)
  match expense {
    :exposure => @runs.sum(run => run.exposures.count * run.exposures.seconds)
    :readout => count * @working.readout.seconds
    :offsets => count * plan.offset_seconds(@working.pattern)
    :filter_changes => @runs.size * instrument.filter_change_seconds
    :acquisition => if @runs.is_empty() { 0 } else { instrument.acquisition_seconds }
  }
}

pub proof fn expenses_make_the_total(request: Request) {
  claim Expense.all.sum(expense => request.seconds_on(expense))
    == time_needed(request.working, request.runs)

  split_by_expense(request.working, request.runs)
}

proof fn split_by_expense(form: Form, runs: [FilterRun]) {
  claim runs.sum(run => time_for_run(form, run))
    == runs.size * instrument.filter_change_seconds
      + runs.sum(run => run.exposures.count * run.exposures.seconds)
      + runs.sum(run => run.exposures.count) * (
        form.readout.seconds + plan.offset_seconds(form.pattern)
      )

  if runs.size > 0 { split_by_expense(form, runs[..runs.size - 1]) }
}

spec fn is_lowered(request: Request, filter: Filter) -> Bool {
  request.working.band(filter).goal < request.entered.band(filter).goal
}

// The planned filters whose working goals are below those entered.
pub fn Request.lowered(self) -> List<Filter> {
  claim every filter in Filter.all {
    result.has(filter) == (@runs.any(run => run.filter == filter) and is_lowered(self, filter))
  }

  @runs
    .map(run => run.filter)
    .filter(filter => @working.band(filter).goal < @entered.band(filter).goal)
}

spec fn wants_anything(form: Form) -> Bool {
  any filter in Filter.all { form.band(filter).is_wanted }
}

spec fn wants_the_unreachable(form: Form) -> Bool {
  any filter in Filter.all {
    form.band(filter).is_wanted and not plan.is_reachable(form, filter)
  }
}

pub fn Request.verdict(self) -> Verdict {
  claim never panics
  claim (result is :fits | :reduced)
    == (@runs.size > 0
      and time_needed(@working, @runs) * 100 <= @working.awarded.units * 3600
      and every filter in Filter.all {
        if @working.band(filter).is_wanted { @runs.any(run => run.filter == filter) }
      })

  claim if result is :fits | :reduced {
    (result is :reduced) == any filter in Filter.all { is_lowered(self, filter) }
  }

  // These leave `too_long` for a request that has every filter and overruns the award.
  claim (result is :incomplete) == wants_the_unreachable(@working)
  claim (result is :empty) == not wants_anything(@working)

  if not @refusals.is_empty() {
    spec refused = @refusals[0].filter
    prove @refusals.count(refusal => refusal.filter == refused) >= 1
    prove @working.band(refused).is_wanted and not @runs.any(run => run.filter == refused)
    return :incomplete
  }

  if @runs.is_empty() { return :empty }
  if @total_seconds() > @working.awarded_seconds() { return :too_long }
  if @lowered().is_empty() { :fits } else { :reduced }
}
