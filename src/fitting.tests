// Worked cases of fitting, as they're typed and shown. The rule itself is tested in fit.tests.
import ./screen { after, opening }

test "fitting spends the time that's to spare, and turning it off puts everything back" {
  screen = after("f")
  expect screen.shows_all([
    "20    → 22 │  32 × 78 s",
    "20    → 22 │  40 × 41 s",
    "15    → 16 │  28 × 39 s",
    "FITS: takes 2:57:13",
  ])
  expect screen.then("f").printed() == opening().printed()
  expect screen.then("f").printed().contains("FITS: takes 2:29:33")
}

test "the fit follows the moon and the readout" {
  gray = after("f").go_to(:moon).then(" ")
  expect gray.working_goals() == [15, 16, 12]
  expect gray.shows_all(["40 × 81 s", "36 × 40 s", "20 × 40 s"])
  expect gray.has_line("REDUCED: g, r, i lowered. Takes 2:58:05 of the 3:00:00 awarded.")
  for (filter, distance) in [("g", "3.7"), ("r", "3.5"), ("i", "3.3")] {
    expect gray.printed().contains("in {filter}: the S/N needs the neighbor at least {distance} ")
  }

  fast = gray.go_to(:readout).then(" ")
  expect fast.working_goals() == [17, 17, 13] and fast.shows("Takes 2:57:01")
}

test "the fit follows the award, from just too little to more than can be spent" {
  (awarded, goals, verdict) = each(
    ("2.5", [20, 20, 15], "FITS: takes 2:29:33"),
    ("2.49", [20, 19, 15], "REDUCED: r lowered. Takes 2:24:13"),
    ("1000", [108, 96, 87], "FITS: takes 85:46:57"),
  )

  screen = after("f").set(:awarded, awarded)
  expect screen.working_goals() == goals and screen.shows(verdict)
}

test "starting goals that overrun are shown, and are too long" {
  held = opening().set(:awarded, "1").hold(:g).hold(:r).then("f")
  expect held.working_goals() == [20, 20, 1] and held.shows("→ 1  │   4 × 10 s")
  expect held.has_line("TOO LONG: takes 1:57:33 of the 1:00:00 awarded, which is 0:57:33 over.")
  expect held.then("r").shows("The goal in i was lowered from 15 to 1.")

  tiny = after("f").set(:awarded, "0.2")
  expect tiny.working_goals() == [1, 1, 1] and tiny.shows("TOO LONG: takes 0:18:45")
  expect tiny.frame.text().count("4 × 10 s") == 3
}

test "the rest are fitted when a filter is unreachable" {
  screen = opening().set(:neighbor(:r), "5").then("f")
  expect screen.shows_all(["UNREACHABLE: overloads the detector", "S/N 1 can't be reached in r."])
  expect screen.working_goals() == [28, 20]
  expect screen.has_line("INCOMPLETE: r unreachable. The rest fits: 2:59:26 of 3:00:00.")
}

test "a goal that no award could buy is lowered, or is unreachable if it's held" {
  screen = opening().set(:goal(:r), "250").then("f")
  expect screen.working_goals() == [8, 35, 6]
  expect screen.shows("REDUCED: g, r, i lowered. Takes 2:59:09")
  expect screen.then("r").shows_all(["No award could buy S/N 250 in r.", "Flat-field errors keep"])

  held = screen.hold(:r)
  expect held.shows_all(["UNREACHABLE: beyond the flat field", "S/N 250 can't be reached in r."])
  expect held.working_goals() == [28, 20]
  expect held.has_line("INCOMPLETE: r unreachable. The rest fits: 2:59:26 of 3:00:00.")
}

test "a held goal is paid for by the others" {
  short = opening().set(:awarded, "2").then("f")
  expect short.working_goals() == [18, 17, 13] and short.shows("Takes 1:56:09")

  held = short.hold(:r)
  expect held.working_goals() == [16, 20, 12]
  expect held.shows_all(["16 × 82 s", "36 × 38 s", "16 × 38 s"])
  expect held.shows("REDUCED: g, i lowered. Takes 1:58:13")
}

test "a hold lasts until it's let go, and counts as changing its filter" {
  screen = after("hff").go_to(:wanted(:r)).then("  ").set(:goal(:r), "25")
  expect screen.shows("Held: r (h") and screen.shows("25    held")
  expect screen.then("f").shows("25    = 25")
  expect opening().go_to(:target(:i)).then(each("h", "hh")).go_to(:name).shows("Noise in i")
  expect opening().go_to(:target(:i)).then("f").go_to(:name).shows("Noise in r")
}

test "five filters that are too long as entered are fitted around one that's held" {
  all_five = opening().go_to(:wanted(:u)).then(" ").go_to(:wanted(:z)).then(" ")
  expect all_five.shows_all([" 8 × 815 s", " 28 × 71 s", "TOO LONG: takes 5:22:31"])
  expect all_five.go_to(:goal(:u)).shows("≥ 3.7 arcsec") and all_five.shows("≥ 3.2 arcsec")
  expect all_five.state.request.steps().size == 11

  fitted = all_five.hold(:u).then("f")
  expect fitted.working_goals() == [5, 10, 10, 7, 5]
  expect fitted.shows("REDUCED: g, r, i, z lowered. Takes 2:59:35")
}

test "below its verdict, a request gives what's unreachable, then lowered, then unevenly lit" {
  screen = opening()
    .set(:awarded, "0.5")
    .set(:neighbor(:g), "5")
    .set(:target(:r), "19")
    .set(:neighbor(:r), "11.3")
    .hold(:r)
    .then("f")
  expect screen.printed().contains("""
    INCOMPLETE: g unreachable. The rest, reduced: 0:26:46 of 0:30:00.
    S/N 1 can't be reached in g, so it's left out.
      The neighbor overloads the detector even in 1 s, the shortest exposure.
    The goal in i was lowered from 15 to 10.
    Frames in r may be unevenly lit: the detector's limit keeps them under 10 s.
    """)
}
