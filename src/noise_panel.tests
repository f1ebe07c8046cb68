// The noise panel's figures, and which filter they're for.
import ./fields { Field }
import ./form { Sky }
import ./keyboard { delete, escape }
import ./samples { Sample, in_every_filter, unwanted }
import ./saturation
import ./screen { opening }

test "the noise panel's figures are those of the cursor's filter" (sample: Sample, filter: Filter) {
  form = sample.form()
  band = form.band(filter)
  screen = opening(form).go_to(:target(filter))
  if not band.is_wanted {
    expect screen.shows("Filter {filter.name} isn't in the request.")
    return
  }

  match plan.choose(form, filter) {
    :exposures(taken) => {
      budget = wording.budget(form, filter, taken)
      safe = saturation.safe_seconds(filter, band, form.sky)
      warning = if taken.seconds < 10 { ": may be unevenly lit" } else { "" }
      figures: List<Text> = [
        "Signal {budget.signal().to_fixed(0)} e-",
        "Noise {budget.noise().to_fixed(0)} e-",
        "Peak pixel {wording.peak(form, filter, taken)} of the limit",
        "Safe up to {min(safe, 900)} s{warning}",
        "Pattern {(taken.count / form.pattern.offsets().size).with_noun("cycle", "cycles")}",
      ]
      for row, source in Source.all {
        share = budget.share(source)
        filled = (share * 20.0).round().to_int() else panic("a share is a number")
        bar = "█".repeat(filled) + "·".repeat(20 - filled)
        expect screen.has_line("{source.title} {bar} {(share * 100.0).to_fixed(0)}% {figures[row]}")
      }
    }
    :unreachable(obstacle) => {
      expect screen.has_line("S/N {band.goal} can't be reached in {filter.name}.")
      expect screen.has_line(wording.reason(form, filter, obstacle))
      expect screen.shows(match obstacle {
        :too_bright => "Try another filter"
        :flat_field => "Try a lower goal"
        :too_faint(most) => "would be {wording.budget(form, filter, most).dominant().title}."
      })
    }
  }
}

test "what's shown as safe stops at the shutter's limit" {
  // With no neighbor, the detector would take hours of this.
  expect opening().go_to(:neighbor(:r)).then(delete).shows("Safe up to  900 s")
}

test "the noise panel's clear distance follows the neighbor" {
  expect opening().set(:neighbor(:r), "23.5").shows("Neighbor must be ≥ 2.7 arcsec away")
  expect opening().set(:neighbor(:r), "29").shows("Neighbor must be ≥ 1.5 arcsec away")
  expect not opening().go_to(:neighbor(:r)).then(each("30\r", delete, "5\r")).shows("away")
  expect opening(Form { sky: Sky { seeing_to: 5 } }).shows("≥ 15.9 arcsec away")
}

test "the noise panel gives a clear distance just for a planned filter that has one" (
  sample: Sample,
  filter: Filter,
) {
  form = sample.form()
  screen = opening(form).go_to(:target(filter))
  is_planned = form.band(filter).is_wanted and plan.choose(form, filter) is :exposures(_)
  if is_planned and clearance.distance(form, filter) is some(distance) {
    expect screen.shows("Neighbor must be ≥ {distance} arcsec away")
  } else {
    expect not screen.shows("away")
  }
}

test "in a filter's row, the noise panel is for that filter" {
  expect opening().go_to(:target(:i)).shows("Noise in i")
  expect opening().go_to(:target(:u)).shows("Filter u isn't in the request")
}

test "in the upper fields, the noise panel is for the filter that was last changed" {
  expect opening().go_to(:airmass_from).shows("Noise in r")

  at_moon = opening().go_to(:goal(:i)).then("16").go_to(:moon)
  expect at_moon.shows("Noise in i")
  expect at_moon.go_to(:wanted(:i)).then(" ").go_to(:moon).shows("Noise in g")
}

test "a value that's changed and changed back has still been changed, but a sign's step hasn't" {
  expect opening().go_to(:wanted(:i)).then("\r\r").go_to(:name).shows("Noise in i")
  expect opening().go_to(:target(:i)).then("-1{escape}").go_to(:name).shows("Noise in r")
}

test "in the upper fields, the noise panel says so if no filter is chosen" {
  screen = opening(in_every_filter(unwanted)).go_to(:name)
  expect screen.shows("No filter is chosen.") and not screen.shows("Noise in")
}

// What might be done in a field, with spaces between the keys. None leaves anything half typed.
table Edit | keys: Text {
  look     | ""
  reenter  | "\r \r"
  set      | "1 6 \r"
  leave    | "1 7 \t"
  abandon  | "1 8 {escape}"
  refused  | "9 9 9 9 \r {escape}"
  step     | "+"
  hold     | "h"
  fit      | "f"
  delete   | delete
}

type Column = Int where 0 <= it <= 4

test "in the upper fields, the noise panel is for the last filter changed, or the first wanted" (
  wanted: [Bool; 5],
  visits: [(Filter, Column, Edit); 4],
) {
  var form = Form {}
  for at, is_wanted in wanted { form.bands[at].is_wanted = is_wanted }
  var screen = opening(form), last_changed = Filter.r
  for (row, column, action) in visits {
    places: List<Field> = [:wanted(row), :target(row), :neighbor(row), :goal(row), :awarded]
    screen = screen.go_to(places[column])
    for key in action.keys.split(' ') {
      before = screen.state.entered
      screen = screen.then(key)
      last_changed = Filter.all.first_where(
        filter => screen.state.entered.band(filter) != before.band(filter)
      ) else last_changed
    }

    screen = screen.go_to(:moon)
    choices = Filter.all.filter(filter => screen.state.entered.band(filter).is_wanted)
    expect screen.shows(match choices {
      [] => "No filter is chosen."
      _ if choices.has(last_changed) => "Noise in {last_changed.name}"
      [first, ..] => "Noise in {first.name}"
    })
  }
}
