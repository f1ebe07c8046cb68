// The advice, as the noise panel shows it.
import ./form { Band }
import ./request { Request }
import ./samples { Sample }
import ./screen { opening }
import ./wording

test "there's no advice to go past what the form allows" {
  sky = Sky { seeing_from: 5, seeing_to: 5 }
  (band, advice) = each(
    (Band { target: 20, neighbor: none, goal: 300 }, "more points"),
    (Band { target: 20, neighbor: 2 }, "softer seeing"),
    (Band { target: 30, neighbor: 9, goal: 1 }, "lower goal"),
    (Band { target: 30, neighbor: 9 }, "better sky"),
  )

  screen = opening(Form { pattern: :grid, sky, bands: [band; 5] })
  expect screen.shows("can't be reached in r") and not screen.shows(advice)
}

test "a remedy is advised just when it can get past the obstacle" (sample: Sample) {
  form = sample.form()
  for refusal in Request(form).refusals {
    filter = refusal.filter
    screen = opening(form).go_to(:target(filter))
    match refusal.obstacle {
      :too_bright => {
        softest = Form { ..form, sky: Sky { ..form.sky, seeing_from: 5, seeing_to: 5 } }
        expect screen.shows("softer seeing")
          == (plan.choose(softest, filter) != :unreachable(:too_bright))
      }
      :flat_field => {
        // The grid's nine points give the highest ceiling.
        expect screen.shows("more points") == (form.band(filter).goal < 300)
        expect screen.shows("lower goal")
      }
      :too_faint(most) => {
        best = wording.budget(form, filter, most).signal_to_noise()
        expect screen.shows("lower goal") == (best >= 1.0)
        expect screen.shows("better sky") == has_plan_in_a_better_sky(form, filter)
      }
    }
  }
}

// Tries a dark, clear sky overhead, at each steady seeing that's no softer than was feared.
fn has_plan_in_a_better_sky(form: Form, filter: Filter) -> Bool {
  for hundredths in 30..=max(form.sky.seeing_from, form.sky.seeing_to).units {
    seeing = Hundredths.units(hundredths)
    sky = Sky { seeing_from: seeing, seeing_to: seeing, airmass_from: 1, airmass_to: 1 }
    if plan.choose(Form { ..form, sky }, filter) is :exposures(_) { return true }
  }

  false
}
