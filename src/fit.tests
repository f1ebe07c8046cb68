import ./form { Band, Sky }
import ./request { Request }
import ./samples { Sample, fills_its_award }

fn wanted_goals(entered: Form) -> List<Int> {
  working = working_form(Form { ..entered, is_fitting: true })
  working.bands.filter(band => band.is_wanted).map(band => Int(band.goal))
}

test "the goals rise or fall together, to what the award buys" {
  expect wanted_goals(Form {}) == [22, 22, 16]
  expect wanted_goals(Form { sky: Sky { moon: :gray } }) == [15, 16, 12]
  expect wanted_goals(Form { awarded: 0 }) == [1, 1, 1]
}

test "a goal is raised if that fills the award exactly" {
  var entered = fills_its_award
  entered.bands[2].goal = 20
  expect wanted_goals(entered) == [10]
}

// The rules in README.md and NOTES.md, as written. It plans the whole request again at every step.
fn slowly_fitted(entered: Form) -> Form {
  var working = Form { ..entered, is_fitting: false }
  for edit band in working.bands {
    if band.is_wanted and not band.is_held { band.goal = 1 }
  }

  var unfinished = Request(working).runs.map(run => run.filter)
  unfinished.retain(filter => not entered.band(filter).is_held)

  // Over a common denominator, the fractions are whole numbers.
  var denominator = 1
  for band in entered.bands { denominator *= band.goal }
  while not unfinished.is_empty() {
    unfinished.sort_by(
      filter => (denominator / entered.band(filter).goal * working.band(filter).goal, Int(filter))
    )
    next = unfinished[0]
    var raised = working
    raised.bands[Int(next)].goal += 1
    tried = Request(raised)
    if tried.runs.any(run => run.filter == next)
        and tried.total_seconds() * 100 <= entered.awarded.units * 3600 {
      working = raised
    } else {
      _ = unfinished.remove(0)
    }
  }

  Form { ..working, is_fitting: true }
}

test "the fit is what the rules give, one step at a time" (sample: Sample) {
  entered = sample.fitting_form()
  expect working_form(entered) == slowly_fitted(entered)
}

test "the fit is what the rules give when every step is a tie" {
  awarded = instrument.Hundredths.units(each(50..70))
  entered = Form { awarded, is_fitting: true, bands: [Band { target: 23, neighbor: none }; 5] }
  expect working_form(entered) == slowly_fitted(entered)
}

test "with fitting off, the goals are those entered" (sample: Sample) {
  expect working_form(sample.form()) == sample.form()
}
