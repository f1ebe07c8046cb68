// The finished request, as plain text for the operator.
import unicode
import ./clearance
import ./form { Form }
import ./instrument { Filter }
import ./plan
import ./request { Action, Expense, Request }
import ./wording { clock }

pub fn text(planned: Request) -> Text {
  var sections: List<Text> = [heading(planned)]
  if planned.entered.is_fitting { sections.push(fitted_goals(planned)) }
  sections.push(setup(planned.working))
  if planned.verdict() is not :empty { sections.push(estimates(planned) + distances(planned)) }
  if not planned.runs.is_empty() { sections.append([sequence(planned), expenses(planned)]) }
  sections.join("\n")
}

fn heading(planned: Request) -> Text {
  working = planned.working
  name = if working.name.is_empty() { "an unnamed target" } else { working.name }
  var lines = "EXPOSURE REQUEST for {name}\n{instrument.title}\n\n{wording.verdict(planned)}\n"
  for refusal in planned.refusals {
    filter = refusal.filter
    lines.add(
      "S/N {working.band(filter).goal} can't be reached in {filter.name}, so it's left out.\n"
    )
    lines.add("  {wording.reason(working, filter, refusal.obstacle)}\n")
  }

  for filter in planned.lowered() { lines.add(lowering(planned, filter)) }
  for run in planned.runs {
    if plan.may_be_uneven(run.exposures) { lines.add(uneven_warning(run.filter)) }
  }

  lines
}

fn uneven_warning(filter: Filter) -> Text {
  cause = "the detector's limit keeps them under {instrument.shortest_even_exposure} s"
  "Frames in {filter.name} may be unevenly lit: {cause}.\n"
}

fn lowering(planned: Request, filter: Filter) -> Text {
  entered_goal = planned.entered.band(filter).goal
  working_goal = planned.working.band(filter).goal
  var lines = "The goal in {filter.name} was lowered from {entered_goal} to {working_goal}.\n"
  if plan.choose(planned.entered, filter) is :unreachable(obstacle) {
    lines.add("  No award could buy S/N {entered_goal} in {filter.name}.\n")
    lines.add("  {wording.reason(planned.entered, filter, obstacle)}\n")
  }

  lines
}

// The goals have a table of their own, since a row of the estimates can already fill the page.
fn fitted_goals(planned: Request) -> Text {
  notice = "The goals were fitted to the award.\n"
  if planned.runs.is_empty() { return notice }
  var rows: List<List<Text>> = [["Filter", "Entered goal", "Working goal"]]
  for run in planned.runs {
    band = planned.entered.band(run.filter)
    var row: List<Text> = [
      run.filter.name,
      "{band.goal}",
      "{planned.working.band(run.filter).goal}",
    ]
    if band.is_held { row.push("held") }
    rows.push(row)
  }

  notice + unicode.format_table(rows, [:left, :right, :right])
}

fn setup(working: Form) -> Text {
  sky = working.sky
  offsets = working.pattern.offsets().map(((east, north)) => "({east},{north})")
  rows: List<List<Text>> = [
    ["Seeing", "{sky.sharpest_seeing()} to {sky.softest_seeing()} arcsec"],
    ["Airmass", "{sky.lowest_airmass()} to {sky.highest_airmass()}"],
    ["Sky", "{sky.moon.name}, with up to {sky.cloud} mag of cloud"],
    ["Readout", working.readout.name],
    ["Pattern", "{working.pattern.name}, in arcsec east and north of the target:"],
    ["", offsets.join(" ")],
    ["Caution", "Sharper seeing, a lower airmass or more moon may overload pixels."],
  ]
  unicode.format_table(rows, [])
}

fn estimates(planned: Request) -> Text {
  working = planned.working
  var rows: List<List<Text>> = [
    ["Filter", "Target", "Neighbor", "Goal", "S/N", "Signal", "Noise", "Peak", "Main noise"],
    ["", "mag", "mag", "", "", "e-", "e-"],
  ]
  for filter in Filter.all.filter(each => working.band(each).is_wanted) {
    band = working.band(filter)
    neighbor = if band.neighbor is some(magnitude) { "{magnitude}" } else { "none" }
    given: List<Text> = [filter.name, "{band.target}", neighbor, "{band.goal}"]
    rows.push(given + outcome(planned, filter))
  }

  unicode.format_table(rows, [:left, :right, :right, :right, :right, :right, :right, :right])
}

fn outcome(planned: Request, filter: Filter) -> List<Text> {
  some(:exposures(taken)) = planned.outcome(filter) else return ["-", "-", "-", "-", "unreachable"]
  budget = wording.budget(planned.working, filter, taken)
  [
    wording.ratio(budget),
    budget.signal().to_fixed(0),
    budget.noise().to_fixed(0),
    wording.peak(planned.working, filter, taken),
    budget.dominant().title,
  ]
}

fn distances(planned: Request) -> Text {
  var lines = ""
  for run in planned.runs {
    distance = clearance.distance(planned.working, run.filter) else continue
    name = run.filter.name
    lines.add(
      "Clear distance in {name}: the S/N needs the neighbor at least {distance} arcsec away.\n"
    )
  }

  lines
}

fn sequence(planned: Request) -> Text {
  var rows: List<List<Text>> = [["Step", "Start", "Takes", "Action"]], start = 0
  for index, step in planned.steps() {
    rows.push([
      "{index + 1}",
      clock(start),
      clock(step.seconds),
      instruction(planned.working, step.action),
    ])
    start += step.seconds
  }

  rows.push(["", clock(start), "", "Done"])
  unicode.format_table(rows, [:right, :right, :right])
}

fn instruction(working: Form, action: Action) -> Text {
  match action {
    :acquire => "Acquire the target and a guide star"
    :change_filter(filter) => "Change to filter {filter.name}"
    :expose(run) if working.pattern is :stare =>
      "Expose {wording.exposures(run.exposures)} without moving"
    :expose(run) => {
      cycles = wording.cycles(working, run.exposures)
      "Expose {wording.exposures(run.exposures)}: {cycles} of the {working.pattern.name} pattern"
    }
  }
}

fn expenses(planned: Request) -> Text {
  var rows = List<List<Text>>()
  for expense in Expense.all {
    rows.push([expense.title, clock(planned.seconds_on(expense))])
  }

  rows.push(["Total", clock(planned.total_seconds())])
  rows.push(["Awarded", clock(planned.working.awarded_seconds())])
  unicode.format_table(rows, [:left, :right])
}
