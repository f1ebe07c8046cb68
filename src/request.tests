import ./form { Band, Hours }
import ./samples { Sample, faint, fills_its_award, in_every_filter, only_in_r, unwanted }

const only_r = only_in_r(faint)

test "the sequence acquires, changes the filter and exposes" {
  run = FilterRun { filter: :r, exposures: Exposures { seconds: 38, count: 36 } }
  expect Request(only_r).steps() == [
    Step { action: :acquire, seconds: 300 },
    Step { action: :change_filter(:r), seconds: 35 },
    Step { action: :expose(run), seconds: 36 * (38 + 42 + 8) },
  ]
  expect Expense.all.map(expense => Request(only_r).seconds_on(expense))
    == [36 * 38, 36 * 42, 36 * 8, 35, 300]
}

test "a stare has no offsets" {
  expect Request(Form { ..only_r, pattern: :stare }).seconds_on(:offsets) == 0
}

test "a request fits an award that it fills exactly" {
  request = Request(fills_its_award)
  expect request.total_seconds() == 396 and request.verdict() == :fits
  expect Request(Form { ..fills_its_award, awarded: 0.1 }).verdict() == :too_long
}

test "an unreachable filter is left out, and the request is incomplete however long the award" {
  var form = Form { ..only_r, awarded: 1000 }
  form.bands[0] = Band { target: 20, neighbor: 3 }
  request = Request(form)
  expect request.refusals == [Refusal { filter: :u, obstacle: :too_bright }]
  expect request.steps() == Request(only_r).steps() and request.verdict() == :incomplete
}

test "a wanted filter's outcome is the plan for its working goal, and no other has one" (
  sample: Sample,
  is_fitting: Bool,
) {
  request = Request(Form { ..sample.form(), is_fitting })
  for filter in Filter.all {
    if request.entered.band(filter).is_wanted {
      expect request.outcome(filter) == plan.choose(request.working, filter)
    } else {
      expect request.outcome(filter) is none
    }
  }
}

test "a form with no filters takes no time" {
  request = Request(in_every_filter(unwanted))
  expect request.steps() == [] and request.total_seconds() == 0 and request.verdict() == :empty
}

test "the expenses add up to the total" (form: Form) {
  request = Request(form)
  expect Expense.all.sum(expense => request.seconds_on(expense)) == request.total_seconds()
}

test "a fitted request that falls short of a goal is reduced, unless it's too long even so" {
  (awarded, goal, verdict): (Hours, Int, Verdict) =
    each((1, 20, :fits), (0.9, 19, :reduced), (0.1, 1, :too_long))

  entered = Form { ..only_r, awarded, is_fitting: true }
  request = Request(entered)
  expect request.working.band(:r).goal == goal and request.verdict() == verdict
  expect request.entered == entered
}

test "a form that only just fits as entered has no goal lowered" (sample: Sample) {
  as_entered = Request(sample.form())
  if as_entered.verdict() is :empty | :incomplete { return }
  awarded =
    Hours.of(instrument.Hundredths.units(as_entered.total_seconds().ceil_div(36))) else return
  expect Request(Form { ..sample.fitting_form(), awarded }).verdict() == :fits
}

test "a fitted request overruns only at its starting goals, and has no room for more" (
  sample: Sample,
) {
  fitted = Request(sample.fitting_form())
  awarded = fitted.working.awarded.units * 3600 / 100
  for run in fitted.runs {
    band = fitted.working.band(run.filter)
    if band.is_held {
      expect band == fitted.entered.band(run.filter)
      continue
    }

    expect fitted.total_seconds() <= awarded or band.goal == 1
    var raised = Form { ..fitted.working, is_fitting: false }
    raised.bands[Int(run.filter)].goal += 1
    tried = Request(raised)
    expect tried.runs.size < fitted.runs.size or tried.total_seconds() > awarded
  }
}
