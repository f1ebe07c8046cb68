// What the astronomer could change to get past an obstacle.
import ./form { Form, Sky, min_seeing, max_seeing }
import ./instrument { Filter, Hundredths, Pattern }
import ./plan { Obstacle }

// A change to the form is advised only if it gets past this obstacle, though another may follow.
pub fn text(form: Form, filter: Filter, obstacle: Obstacle) -> Str {
  match obstacle {
    :too_bright if softer_seeing_helps(form, filter) =>
      "Try another filter, or wait for softer seeing."
    :too_bright => "Try another filter."
    :flat_field if more_points_help(form, filter) =>
      "Try a lower goal, or a pattern with more points."
    :flat_field => "Try a lower goal."
    :too_faint(_) => match (lower_goal_helps(form, filter), better_sky_helps(form, filter)) {
      (true, true) => "Try a lower goal, or a better sky."
      (true, false) => "Try a lower goal."
      (false, true) => "Try a better sky."
      (false, false) => "Try another filter."
    }
  }
}

fn softer_seeing_helps(form: Form, filter: Filter) -> Bool {
  sky = Sky { ..form.sky, seeing_from: max_seeing, seeing_to: max_seeing }
  plan.longest_allowed(Form { ..form, sky }, filter) > 0
}

fn more_points_help(form: Form, filter: Filter) -> Bool {
  Pattern.all.any(
    pattern => plan.choose(Form { ..form, pattern }, filter) != :unreachable(:flat_field)
  )
}

fn lower_goal_helps(form: Form, filter: Filter) -> Bool {
  var modest = copy form
  modest.bands[Int(filter)].goal = 1
  plan.choose(modest, filter) is :exposures(_)
}

// The sharpest seeing isn't always the best, since it shortens the exposures that are safe.
fn better_sky_helps(form: Form, filter: Filter) -> Bool {
  for hundredths in min_seeing.units..=form.sky.softest_seeing().units {
    seeing = Hundredths.units(hundredths)
    sky = Sky {
      seeing_from: seeing,
      seeing_to: seeing,
      airmass_from: 1,
      airmass_to: 1,
      cloud: 0,
      moon: :dark,
    }

    if plan.choose(Form { ..form, sky }, filter) is :exposures(_) { return true }
  }

  false
}
