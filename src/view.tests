import ./form { Band, Form, Sky }
import ./instrument { Filter, Hundredths }
import ./keyboard {
  back_tab, backspace, ctrl_a, ctrl_h, delete, down, escape, home, left, pasted, right, up,
}
import ./samples { Sample }
import ./screen { Screen, after, opening }

test "a short screen drops the noise panel, and a tiny one asks for room" {
  short = opening(size: (80, 17))
  expect short.shows("36 × 38 s") and short.shows("FITS") and not short.shows("Noise in")
  expect opening(size: each((80, 16), (79, 24))).shows("at least 80 by 17")
}

test "a neighbor can't be deleted while the screen is too small to show it" {
  hidden = opening().go_to(:neighbor(:r)).resized((79, 24))
  expect hidden.then(delete).state.form.band(:r).neighbor == 15.2
}

test "what's being typed waits while the screen is too small" {
  var state = App.new(), session = ui.Session.new((80, 24))
  for (columns, typed) in [(80, "21"), (79, "9q\r"), (80, ".5\r")] {
    session.resize((columns, 24))
    session.send_keys(typed, uses_alt: keys.uses_alt)
    _ = session.render((edit provider) => with ui.View = edit provider { show(edit state) })
  }

  expect state.form.band(:r).target == 21.5 and not session.has_quit()
}

test "a screen that's too small still has the other pages, and q" {
  expect after("r", size: (79, 16)).shows("EXPOSURE REQUEST")
    and after("q", size: (79, 16)).has_quit
}

test "any form can be drawn at any size" (asked: Form, columns: u8, rows: u8) {
  _ = opening(asked, (Int(columns), Int(rows)))
}

test "nothing is cut off at the standard size" (asked: Form) {
  expect not opening(Form { ..asked, name: "" }).shows("…")
}

test "the request has a page, which scrolls to its end" {
  expect after("r").shows("EXPOSURE REQUEST for an unnamed target")
  expect not after("r").shows("Total") and after("r" + down.repeat(30)).shows("Total")
}

test "the request's page gives the clear distances below the S/N, each on one line" {
  for (filter, distance) in [("g", "3.7"), ("r", "3.5"), ("i", "3.4")] {
    expect after("r")
      .shows("in {filter}: the S/N needs the neighbor at least {distance} arcsec away.")
  }

  soft = Form { sky: Sky { seeing_to: 5 } }
  expect after("r" + down.repeat(9), soft).shows("neighbor at least 15.9 arcsec away.")
}

test "an unreachable filter's row isn't wrapped on the request's page" {
  expect opening().set(:neighbor(:r), "9").then("r").shows("-  unreachable")
}

test "an unreachable filter's row isn't wrapped beside seven digits of noise" {
  var asked = Form { pattern: :grid, sky: Sky { seeing_from: 5, seeing_to: 5, moon: :bright } }
  asked.bands[1] = Band { target: 17.5, neighbor: none, goal: 299 }
  asked.bands[2].neighbor = 5
  asked.bands[3].is_wanted = false
  rows = after("r", asked).frame.text().lines().map(line => line.trim_prefix("│").trim())
  expect rows.any(
    row => row.starts_with("g ") and row.contains("299.0") and row.contains("1512940")
  )
  expect rows.any(row => row.starts_with("r ") and row.contains("unreachable"))
}

// Checks the table's headings and each filter's row, and returns the width of the widest.
fn expect_whole_rows(asked: Form) -> Int {
  lines = report.text(Request(asked)).lines().map(line => "{line}")
  top = lines.find_where(line => line.starts_with("Filter  Target")) else return 0
  rows = lines[top..top + 2 + asked.bands.count(band => band.is_wanted)]
  screen = after("r" + down.repeat(top), asked)
  for row in rows { expect screen.shows(row) }
  rows.map(row => row.size).max() else 0
}

test "each filter's row is one line of the request's page" (sample: Sample) {
  _ = expect_whole_rows(sample.form())
  _ = expect_whole_rows(sample.fitting_form())
}

// The figures are widest in the softest, brightest sky, with a goal just under the flat field's
// ceiling. A pixel's limit, in the widest circle and the most exposures, keeps the noise to seven
// digits and the signal to ten, which makes a row of 77.
test "so is a row with the widest figures" {
  sky = Sky { seeing_from: 5, seeing_to: 5, moon: :bright }
  var widest = 0
  for tenths in 160..=190 {
    band = Band { target: Hundredths.units(tenths * 10), neighbor: none, goal: 299 }
    dazzled = Band { ..band, neighbor: 0 }
    asked = Form { pattern: :grid, sky, bands: [band, band, dazzled, band, band] }
    widest = max(widest, expect_whole_rows(asked))
  }

  expect widest == 77
}

test "the instrument's tables fit on a standard screen" {
  screen = after("t")
  expect screen.shows("90,000 e-") and screen.shows("8 s after each exposure, except in a stare")
  expect screen.has_line("short ones are lengthened to 10 s, or as far as is safe")
}

test "while fitting, the widest figures still fit the form and the request's page" {
  band = Band { target: each(16, 17.5, 18, 19), neighbor: none, goal: 1000 }
  asked = Form {
    awarded: 1000,
    pattern: :grid,
    sky: Sky { seeing_from: 5, seeing_to: 5, moon: each(:dark, :bright) },
    bands: [band, band, Band { ..band, is_held: true }, band, band],
  }

  expect not after("f", asked).shows("…")
  _ = expect_whole_rows(Form { ..asked, is_fitting: true })
}

test "short exposures are lengthened, and every figure but the clear distance follows" {
  screen = after("19\r")
  expect screen.has_line("r yes 19.00 15.20 20 4 × 10 s 111.5 0:04:00 target")
  expect screen.shows_all([
    "24 × 85 s",
    "24 × 40 s",
    "Peak pixel  25% of the limit",
    "Signal      32661 e-",
    "Noise       293 e-",
    "Neighbor must be ≥ 3.1 arcsec away",
    "FITS: takes 1:40:45",
  ])

  lines = screen.printed().lines().map(line => line.words().list().join(" "))
  expect lines.has("r 19.00 15.20 20 111.5 32661 293 25% target")
  expect lines.has("Clear distance in r: the S/N needs the neighbor at least 3.1 arcsec away.")
  expect lines.has("5 1:00:10 0:04:00 Expose 4 × 10 s: 1 cycle of the box pattern")
  expect lines.has("Total 1:40:45")
}

test "9 s is lengthened, and 10 s and 11 s are left alone" {
  (target, exposures) = each(("21.3", " 4 × 10 s"), ("21.4", " 4 × 10 s"), ("21.45", " 4 × 11 s"))
  expect after("{target}\r").shows(exposures)
}

// Both stars are in r.
fn with_bright_target_beside(neighbor: Str) -> Screen {
  opening().set(:target(:r), "19").set(:neighbor(:r), neighbor)
}

test "a bright neighbor keeps exposures short, and the noise panel gives the limit" {
  expect with_bright_target_beside("13").shows_all([" 4 × 5 s", "Safe up to  5 s"])
}

fn with_bright_targets() -> Screen {
  opening().set(:target(:g), "19").set(:target(:r), "19").set(:target(:i), "19")
}

test "a stare's single exposure is lengthened" {
  screen = with_bright_targets().go_to(:pattern).then("--").go_to(:readout).then(" ")
  expect screen.frame.text().count(" 1 × 10 s") == 3 and screen.shows("FITS: takes 0:07:51")
}

test "lengthening can make a request too long, and fitting doesn't undo it" {
  entered = with_bright_targets().set(:awarded, "0.3")
  screen = entered.then(each("", "f"))
  expect screen.frame.text().count(" 4 × 10 s") == 3
  expect screen.has_line("TOO LONG: takes 0:18:45 of the 0:18:00 awarded, which is 0:00:45 over.")
  expect entered.then("f").working_goals() == [1, 1, 1]
}

test "a fit rises through the goals whose plans are lengthened" {
  screen = with_bright_targets().set(:awarded, "0.32").then("f")
  expect screen.shows_all([
    "→ 125│   4 × 12 s",
    "→ 122│   4 × 13 s",
    "→ 91 │   4 × 11 s",
    "FITS: takes 0:19:09",
  ])
}

const uneven_in_r = "Frames in r may be unevenly lit: the detector's limit keeps them under 10 s."

// The filters that the printed request warns of.
fn Screen.warned(self) -> List<Text> {
  warnings = @printed().lines().filter(line => line.contains("uneven")).map(line => "{line}")
  warnings.filter_map(line => "{try line.words().get(2)}")
}

test "frames that have to stay under 10 s get a warning, and the noise panel loses nothing" {
  screen = with_bright_target_beside("11.3")
  expect screen.shows_all([" 4 × 1 s", "FITS: takes 1:40:09"])
  expect screen.warned() == ["r"] and screen.printed().lines().has(uneven_in_r)
  expect screen.then("r").shows(uneven_in_r)
  expect screen.frame.text().lines()[14..20].join("\n") == """
    ╭ Noise in r, by share of the variance. Neighbor must be ≥ 3.5 arcsec away ────╮
    │ target       ██████··············  28%  Signal      3266 e-                  │
    │ sky          ███·················  17%  Noise       108 e-                   │
    │ dark current ····················   0%  Peak pixel  88% of the limit         │
    │ readout      ██████████··········  52%  Safe up to  1 s: may be unevenly lit │
    │ flat field   ····················   2%  Pattern     1 cycle                  │
    """

  other = screen.go_to(:target(:g))
  expect other.shows("Noise in g") and not other.shows("uneven")
}

test "9 s gets the warnings, and 10 s and an unreachable filter don't" {
  (neighbor, outcome, is_warned) =
    each(("13.65", " 4 × 9 s", true), ("13.7", " 4 × 10 s", false), ("5", "UNREACHABLE", false))

  screen = with_bright_target_beside(neighbor)
  expect screen.shows(outcome) and screen.shows("uneven") == is_warned
  expect screen.printed().contains("uneven") == is_warned
  expect screen.then("r").shows("uneven") == is_warned
}

test "a fitted plan gets the warnings too, and each short filter gets its own" {
  fitted = with_bright_target_beside("13").then("f")
  expect fitted.shows_all(["→ 82 │    4 × 5 s", "may be unevenly lit", "FITS: takes 2:58:53"])
  expect fitted.warned() == ["r"]

  both = with_bright_target_beside("13").set(:target(:i), "19").set(:neighbor(:i), "13")
  expect both.shows_all([" 4 × 5 s", " 4 × 6 s", "FITS: takes 1:08:09"])
  expect both.warned() == ["r", "i"]
}

// This goes by the lengths that the operator and the astronomer are given, and not by the plans.
test "the request, its page and the noise panel warn of just the filters with frames under 10 s" (
  sample: Sample,
  is_fitting: Bool,
) {
  start = opening(Form { ..sample.form(), is_fitting })
  var short = List<Text>(), in_beam = ""
  for line in start.printed().lines() {
    match line.words().list() {
      [_, _, _, "Change", "to", "filter", name] => in_beam = name
      [_, _, _, "Expose", _, "×", length, ..] => if length.to_int() is some(seconds)
          and seconds < 10 {
        short.push(in_beam)
      }
      else => {}
    }
  }

  expect start.warned() == short
  for at, line in start.printed().lines() {
    if line.contains("uneven") { expect start.then("r" + down.repeat(at)).shows(line) }
  }

  for filter in Filter.all {
    screen = start.go_to(:goal(filter))
    expect screen.shows("uneven") == short.has(filter.name)
    expect screen.shows("may be unevenly lit") == short.has(filter.name)
    expect not screen.shows("…")
  }
}
