// What the astronomer could change to get past an obstacle.
import ./form { Form, Sky }
import ./instrument { Filter, Hundredths, Pattern }
import ./plan { Obstacle }

// A change to the form is advised only if it gets past this obstacle, though another may follow.
pub fn text(asked: Form, filter: Filter, obstacle: Obstacle) -> Str {
  match obstacle {
    :too_bright if softer_seeing_helps(asked, filter) =>
      "Try another filter, or wait for softer seeing."
    :too_bright => "Try another filter."
    :flat_field if more_points_help(asked, filter) =>
      "Try a lower goal, or a pattern with more points."
    :flat_field => "Try a lower goal."
    :too_faint(_) => match (lower_goal_helps(asked, filter), better_sky_helps(asked, filter)) {
      (true, true) => "Try a lower goal, or a better sky."
      (true, false) => "Try a lower goal."
      (false, true) => "Try a better sky."
      (false, false) => "Try another filter."
    }
  }
}

fn softer_seeing_helps(asked: Form, filter: Filter) -> Bool {
  sky = Sky { ..asked.sky, seeing_from: form.softest_seeing, seeing_to: form.softest_seeing }
  plan.longest_allowed(Form { ..asked, sky }, filter) > 0
}

fn more_points_help(asked: Form, filter: Filter) -> Bool {
  Pattern.all.any(
    pattern => plan.choose(Form { ..asked, pattern }, filter) != :unreachable(:flat_field)
  )
}

fn lower_goal_helps(asked: Form, filter: Filter) -> Bool {
  var modest = copy asked
  modest.bands[Int(filter)].goal = 1
  plan.choose(modest, filter) is :exposures(_)
}

// The sharpest seeing isn't always the best, since it shortens the exposures that are safe.
fn better_sky_helps(asked: Form, filter: Filter) -> Bool {
  feared = max(asked.sky.seeing_from, asked.sky.seeing_to)
  for hundredths in form.sharpest_seeing.units..=feared.units {
    seeing = Hundredths.units(hundredths)
    sky = Sky {
      seeing_from: seeing,
      seeing_to: seeing,
      airmass_from: 1,
      airmass_to: 1,
      cloud: 0,
      moon: :dark,
    }

    if plan.choose(Form { ..asked, sky }, filter) is :exposures(_) { return true }
  }

  false
}
