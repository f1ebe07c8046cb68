// Lengthening short exposures, and warning of those that have to stay short, as they're shown.
import ./form { Form }
import ./instrument { Filter }
import ./keyboard { down }
import ./samples { Sample }
import ./screen { Screen, after, opening }

const uneven_in_r = "Frames in r may be unevenly lit: the detector's limit keeps them under 10 s."

fn with_bright_targets() -> Screen {
  opening().set(:target(:g), "19").set(:target(:r), "19").set(:target(:i), "19")
}

// Both stars are in r.
fn with_bright_target_beside(neighbor: Str) -> Screen {
  opening().set(:target(:r), "19").set(:neighbor(:r), neighbor)
}

// The filters that the printed request warns of.
fn Screen.warned(self) -> List<Text> {
  warnings = @printed().lines().filter(line => line.contains("uneven")).map(line => "{line}")
  warnings.filter_map(line => "{try line.words().get(2)}")
}

test "short exposures are lengthened, and every figure but the clear distance follows" {
  screen = after("19\r")
  expect screen.has_line("r yes 19.00 15.20 20 4 × 10 s 111.5 0:04:00 target")
  expect screen.shows_all([
    "24 × 85 s",
    "24 × 40 s",
    "Peak pixel  25% of the limit",
    "Signal      32661 e-",
    "Noise       293 e-",
    "Neighbor must be ≥ 3.1 arcsec away",
    "FITS: takes 1:40:45",
  ])

  lines = screen.printed().lines().map(line => line.words().list().join(" "))
  expect lines.has("r 19.00 15.20 20 111.5 32661 293 25% target")
  expect lines.has("Clear distance in r: the S/N needs the neighbor at least 3.1 arcsec away.")
  expect lines.has("5 1:00:10 0:04:00 Expose 4 × 10 s: 1 cycle of the box pattern")
  expect lines.has("Total 1:40:45")
}

test "9 s is lengthened, and 10 s and 11 s are left alone" {
  (target, exposures) = each(("21.3", " 4 × 10 s"), ("21.4", " 4 × 10 s"), ("21.45", " 4 × 11 s"))
  expect after("{target}\r").shows(exposures)
}

test "a bright neighbor keeps exposures short, and the noise panel gives the limit" {
  expect with_bright_target_beside("13").shows_all([" 4 × 5 s", "Safe up to  5 s"])
}

test "a stare's single exposure is lengthened" {
  screen = with_bright_targets().go_to(:pattern).then("--").go_to(:readout).then(" ")
  expect screen.frame.text().count(" 1 × 10 s") == 3 and screen.shows("FITS: takes 0:07:51")
}

test "lengthening can make a request too long, and fitting doesn't undo it" {
  entered = with_bright_targets().set(:awarded, "0.3")
  screen = entered.then(each("", "f"))
  expect screen.frame.text().count(" 4 × 10 s") == 3
  expect screen.has_line("TOO LONG: takes 0:18:45 of the 0:18:00 awarded, which is 0:00:45 over.")
  expect entered.then("f").working_goals() == [1, 1, 1]
}

test "a fit rises through the goals whose plans are lengthened" {
  screen = with_bright_targets().set(:awarded, "0.32").then("f")
  expect screen.shows_all([
    "→ 125│   4 × 12 s",
    "→ 122│   4 × 13 s",
    "→ 91 │   4 × 11 s",
    "FITS: takes 0:19:09",
  ])
}

test "frames that have to stay under 10 s get a warning, and the noise panel loses nothing" {
  screen = with_bright_target_beside("11.3")
  expect screen.shows_all([" 4 × 1 s", "FITS: takes 1:40:09"])
  expect screen.warned() == ["r"] and screen.printed().lines().has(uneven_in_r)
  expect screen.then("r").shows(uneven_in_r)
  expect screen.frame.text().lines()[14..20].join("\n") == """
    ╭ Noise in r, by share of the variance. Neighbor must be ≥ 3.5 arcsec away ────╮
    │ target       ██████··············  28%  Signal      3266 e-                  │
    │ sky          ███·················  17%  Noise       108 e-                   │
    │ dark current ····················   0%  Peak pixel  88% of the limit         │
    │ readout      ██████████··········  52%  Safe up to  1 s: may be unevenly lit │
    │ flat field   ····················   2%  Pattern     1 cycle                  │
    """

  other = screen.go_to(:target(:g))
  expect other.shows("Noise in g") and not other.shows("uneven")
}

test "9 s gets the warnings, and 10 s and an unreachable filter don't" {
  (neighbor, outcome, is_warned) =
    each(("13.65", " 4 × 9 s", true), ("13.7", " 4 × 10 s", false), ("5", "UNREACHABLE", false))

  screen = with_bright_target_beside(neighbor)
  expect screen.shows(outcome) and screen.shows("uneven") == is_warned
  expect screen.printed().contains("uneven") == is_warned
  expect screen.then("r").shows("uneven") == is_warned
}

test "a fitted plan gets the warnings too, and each short filter gets its own" {
  fitted = with_bright_target_beside("13").then("f")
  expect fitted.shows_all(["→ 82 │    4 × 5 s", "may be unevenly lit", "FITS: takes 2:58:53"])
  expect fitted.warned() == ["r"]

  both = with_bright_target_beside("13").set(:target(:i), "19").set(:neighbor(:i), "13")
  expect both.shows_all([" 4 × 5 s", " 4 × 6 s", "FITS: takes 1:08:09"])
  expect both.warned() == ["r", "i"]
}

// This goes by the lengths that the operator and the astronomer are given, and not by the plans.
test "the request, its page and the noise panel warn of just the filters with frames under 10 s" (
  sample: Sample,
  is_fitting: Bool,
) {
  start = opening(Form { ..sample.form(), is_fitting })
  var short = List<Text>(), in_beam = ""
  for line in start.printed().lines() {
    match line.words().list() {
      [_, _, _, "Change", "to", "filter", name] => in_beam = name
      [_, _, _, "Expose", _, "×", length, ..] => if length.to_int() is some(seconds)
          and seconds < 10 {
        short.push(in_beam)
      }
      else => {}
    }
  }

  expect start.warned() == short
  for at, line in start.printed().lines() {
    if line.contains("uneven") { expect start.then("r" + down.repeat(at)).shows(line) }
  }

  for filter in Filter.all {
    screen = start.go_to(:goal(filter))
    expect screen.shows("uneven") == short.has(filter.name)
    expect screen.shows("may be unevenly lit") == short.has(filter.name)
    expect not screen.shows("…")
  }
}
