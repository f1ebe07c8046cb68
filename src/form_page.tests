// What the form shows of each field and each filter's plan.
import ./keyboard { delete }
import ./samples { Sample }
import ./screen { after, opening }

test "the whole form" {
  expect opening().frame.text().trim_end() == """
    ╭ Kestrel exposure request ────────────╮╭ Expected sky ────────────────────────╮
    │ Target   none                        ││ Seeing   0.70   to  1.10   arcsec    │
    │ Awarded  3.00     hours              ││ Airmass  1.10   to  1.50             │
    │ Pattern  box      4 points           ││ Moon     dark                        │
    │ Readout  slow     42 s, noise 4 e-   ││ Cloud    0.00   mag at most          │
    ╰──────────────────────────────────────╯╰──────────────────────────────────────╯
    ╭ Filters. Fitting is off (f toggles). Held: none (h toggles) ─────────────────╮
    │    Use  Target  Neighbor Goal       │  Exposures   S/N      Time  Main noise │
    │ u  no   24.80   17.30    5          │                                        │
    │ g  yes  24.10   15.90    20         │  24 × 85 s  20.0   0:54:00  sky        │
    │ r  yes  23.50   15.20    20         │  36 × 38 s  20.1   0:52:48  sky        │
    │ i  yes  23.10   14.90    15         │  24 × 40 s  15.0   0:36:00  sky        │
    │ z  no   22.90   14.80    10         │                                        │
    ╰──────────────────────────────────────────────────────────────────────────────╯
    ╭ Noise in r, by share of the variance. Neighbor must be ≥ 3.5 arcsec away ────╮
    │ target       ····················   2%   Signal      17703 e-                │
    │ sky          ██████████████████··  89%   Noise       880 e-                  │
    │ dark current ····················   0%   Peak pixel  92% of the limit        │
    │ readout      █···················   7%   Safe up to  41 s                    │
    │ flat field   ····················   1%   Pattern     9 cycles                │
    ╰──────────────────────────────────────────────────────────────────────────────╯
    FITS: takes 2:29:33 of the 3:00:00 awarded, with 0:30:27 to spare.
    The target in r: 8 to 30 mag, to two places.
    Arrows move  0-9 type  +/- adjust  f fit  r request  t tables  q print and quit
    """
}

test "the plan follows each change" {
  expect opening().go_to(:neighbor(:r)).then(delete).shows("4 × 317 s")
  expect after("25\r").shows("TOO LONG")
}

test "cloud takes more exposures, and changes neither what's safe nor the clear distance" {
  screen = opening().set(:cloud, "0.5")
  expect screen.shows_all(["60 × 85 s", "84 × 40 s", "60 × 40 s", "TOO LONG: takes 5:57:45"])
  expect screen.shows_all(["Noise in r", "Safe up to  41 s", "≥ 3.5 arcsec"])
}

test "the ends of each range may be entered in either order" {
  screen = opening()
    .set(:seeing_from, "1.1")
    .set(:seeing_to, "0.7")
    .set(:airmass_from, "1.5")
    .set(:airmass_to, "1.1")
  expect screen.state.entered != Form {} and screen.printed() == opening().printed()
}

fn expected_outcome(form: Form, filter: Filter) -> Text {
  match plan.choose(form, filter) {
    :exposures(taken) => {
      budget = wording.budget(form, filter, taken)
      time = wording.clock(plan.duration(form, taken))
      "{taken.count} × {taken.seconds} s {wording.ratio(budget)} {time} {budget.dominant().title}"
    }
    :unreachable(:too_bright) => "UNREACHABLE: overloads the detector"
    :unreachable(:flat_field) => "UNREACHABLE: beyond the flat field"
    :unreachable(:too_faint(_)) => "UNREACHABLE: too faint"
  }
}

test "the screen shows what was entered, each filter's plan and the verdict" (sample: Sample) {
  form = sample.form()
  sky = form.sky
  screen = opening(form)
  points = form.pattern.offsets().size.with_noun("point", "points")
  readout = if form.readout is :slow { "slow 42 s, noise 4 e-" } else { "fast 12 s, noise 9 e-" }
  expect screen.has_line("Target none Seeing {sky.seeing_from} to {sky.seeing_to} arcsec")
  expect screen.has_line(
    "Awarded {form.awarded} hours Airmass {sky.airmass_from} to {sky.airmass_to}"
  )
  expect screen.has_line("Pattern {form.pattern.name} {points} Moon {sky.moon.name}")
  expect screen.has_line("Readout {readout} Cloud {sky.cloud} mag at most")
  expect screen.has_line(wording.verdict(Request(form)))
  for filter in Filter.all {
    band = form.band(filter)
    neighbor = band.neighbor.map(star => "{star}") else "none"
    entered = "{band.target} {neighbor} {band.goal} {if band.is_held { "held" } else { "" }}"
    expect screen.has_line(
      if band.is_wanted {
        "{filter.name} yes {entered} {expected_outcome(form, filter)}"
      } else {
        "{filter.name} no {entered}"
      }
    )
  }
}

test "an unreachable goal is reported in its row, in the panel and in the verdict" {
  screen = opening().set(:neighbor(:r), "9")
  expect screen.shows("UNREACHABLE: overloads the detector")
  expect screen.shows("S/N 20 can't be reached in r.") and screen.shows("The neighbor overloads")
  expect screen.shows("INCOMPLETE: r unreachable.")
  expect after("30\r").shows("UNREACHABLE: too faint") and after("30\r").shows("would be sky")
  expect opening().set(:goal(:r), "500").shows("UNREACHABLE: beyond the flat field")
}

test "only a request that fits is green, and only the main noise stands out" {
  expect opening().color_of("FITS") == :green
  expect after("25\r").color_of("TOO LONG") == :yellow
  expect after("30\r").color_of("INCOMPLETE") == :red
  expect opening().color_of("sky          █") == :yellow
  expect opening().color_of("readout      █") == :usual
}

test "the filters, while fitting" {
  screen = opening().hold(:r).hold(:u).set(:awarded, "2").then("f").go_to(:goal(:g))
  expect screen.frame.text().lines()[6..13].join("\n") == """
    ╭ Filters. Fitting is on (f toggles). Held: u, r (h toggles) ──────────────────╮
    │    Use  Target  Neighbor Goal    Fit│  Exposures   S/N      Time  Main noise │
    │ u  no   24.80   17.30    5     held │                                        │
    │ g  yes  24.10   15.90    20    → 16 │  16 × 82 s  16.0   0:35:12  sky        │
    │ r  yes  23.50   15.20    20    = 20 │  36 × 38 s  20.1   0:52:48  sky        │
    │ i  yes  23.10   14.90    15    → 12 │  16 × 38 s  12.0   0:23:28  sky        │
    │ z  no   22.90   14.80    10         │                                        │
    """
  expect screen.color_of("REDUCED") == :yellow and screen.color_of("→ 16") == :yellow
  expect screen.color_of("= 20") == :usual
}

test "the title has room for every hold" {
  var screen = opening()
  for filter in Filter.all { screen = screen.hold(filter) }
  expect screen.shows("Fitting is off (f toggles). Held: u, g, r, i, z (h toggles)")
}

test "while fitting, a row has both goals, and its plan and noise panel are the working goal's" (
  sample: Sample,
  filter: Filter,
) {
  screen = after("f", sample.form()).go_to(:target(filter))
  fitted = Request(sample.fitting_form())
  by_hand = opening(Form { ..fitted.working, is_fitting: false }).go_to(:target(filter))
  expect screen.frame.text().lines()[14..21] == by_hand.frame.text().lines()[14..21]
  expect screen.has_line(wording.verdict(fitted)) and not screen.shows("…")

  for run in fitted.runs {
    band = fitted.entered.band(run.filter)
    neighbor = band.neighbor.map(star => "{star}") else "none"
    goals =
      "{band.goal} {if band.is_held { "=" } else { "→" }} {fitted.working.band(run.filter).goal}"
    outcome = expected_outcome(fitted.working, run.filter)
    expect screen.has_line("{run.filter.name} yes {band.target} {neighbor} {goals} {outcome}")
  }
}
