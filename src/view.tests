// The screen at each size, and the pages of the request and the tables.
import ./form { Band, Form, Sky }
import ./instrument { Hundredths }
import ./keyboard { delete, down }
import ./samples { Sample }
import ./screen { after, opening }

test "a short screen drops the noise panel, and a tiny one asks for room" {
  short = opening(size: (80, each(17, 23)))
  expect short.shows("36 × 38 s") and short.shows("FITS") and not short.shows("Noise in")
  expect opening(size: each((80, 16), (79, 24))).shows("at least 80 by 17")
}

test "a neighbor can't be deleted while the screen is too small to show it" {
  hidden = opening().go_to(:neighbor(:r)).resized((79, 24))
  expect hidden.then(delete).state.entered.band(:r).neighbor == 15.2
}

test "what's being typed waits while the screen is too small" {
  var state = App.new(), session = ui.Session.new((80, 24))
  for (columns, typed) in [(80, "21"), (79, "9q\r"), (80, ".5\r")] {
    session.resize((columns, 24))
    session.send_keys(typed, uses_alt: keys.uses_alt)
    _ = session.render((edit provider) => with ui.View = edit provider { show(edit state) })
  }

  expect state.entered.band(:r).target == 21.5 and not session.has_quit()
}

test "a screen that's too small still has the other pages, and q" {
  expect after("r", size: (79, 16)).shows("EXPOSURE REQUEST")
  expect after("q", size: (79, 16)).has_quit
}

test "any form can be drawn at any size" (form: Form, columns: u8, rows: u8) {
  _ = opening(form, (Int(columns), Int(rows)))
}

test "nothing is cut off at the standard size" (form: Form) {
  expect not opening(Form { ..form, name: "" }).shows("…")
}

test "the request has a page, which scrolls to its end" {
  expect after("r").shows("EXPOSURE REQUEST for an unnamed target")
  expect not after("r").shows("Total") and after("r" + down.repeat(30)).shows("Total")
}

test "the request's page gives the clear distances below the S/N, each on one line" {
  for (filter, distance) in [("g", "3.7"), ("r", "3.5"), ("i", "3.4")] {
    expect after("r")
      .shows("in {filter}: the S/N needs the neighbor at least {distance} arcsec away.")
  }

  soft = Form { sky: Sky { seeing_to: 5 } }
  expect after("r" + down.repeat(9), soft).shows("neighbor at least 15.9 arcsec away.")
}

test "an unreachable filter's row isn't wrapped on the request's page" {
  expect opening().set(:neighbor(:r), "9").then("r").shows("-  unreachable")
}

test "an unreachable filter's row isn't wrapped beside seven digits of noise" {
  var form = Form { pattern: :grid, sky: Sky { seeing_from: 5, seeing_to: 5, moon: :bright } }
  form.bands[1] = Band { target: 17.5, neighbor: none, goal: 299 }
  form.bands[2].neighbor = 5
  form.bands[3].is_wanted = false
  rows = after("r", form).frame.text().lines().map(line => line.trim_prefix("│").trim())
  expect rows.any(
    row => row.starts_with("g ") and row.contains("299.0") and row.contains("1512940")
  )
  expect rows.any(row => row.starts_with("r ") and row.contains("unreachable"))
}

// Checks the table's headings and each filter's row, and returns the width of the widest.
fn expect_whole_rows(form: Form) -> Int {
  lines = report.text(Request(form)).lines().map(line => "{line}")
  top = lines.find_where(line => line.starts_with("Filter  Target")) else return 0
  rows = lines[top..top + 2 + form.bands.count(band => band.is_wanted)]
  screen = after("r" + down.repeat(top), form)
  for row in rows { expect screen.shows(row) }
  rows.map(row => row.size).max() else 0
}

test "each filter's row is one line of the request's page" (sample: Sample) {
  _ = expect_whole_rows(sample.form())
  _ = expect_whole_rows(sample.fitting_form())
}

// The figures are widest in the softest, brightest sky, with a goal just under the flat field's
// ceiling. A pixel's limit, in the widest circle and the most exposures, keeps the noise to seven
// digits and the signal to ten, which makes a row of 77.
test "a row with the widest figures is still one line of the request's page" {
  sky = Sky { seeing_from: 5, seeing_to: 5, moon: :bright }
  var widest = 0
  for tenths in 160..=190 {
    band = Band { target: Hundredths.units(tenths * 10), neighbor: none, goal: 299 }
    overloaded = Band { ..band, neighbor: 0 }
    form = Form { pattern: :grid, sky, bands: [band, band, overloaded, band, band] }
    widest = max(widest, expect_whole_rows(form))
  }

  expect widest == 77
}

test "while fitting, the widest figures still fit the form and the request's page" {
  band = Band { target: each(16, 17.5, 18, 19), neighbor: none, goal: 1000 }
  form = Form {
    awarded: 1000,
    pattern: :grid,
    sky: Sky { seeing_from: 5, seeing_to: 5, moon: each(:dark, :bright) },
    bands: [band, band, Band { ..band, is_held: true }, band, band],
  }

  expect not after("f", form).shows("…")
  _ = expect_whole_rows(Form { ..form, is_fitting: true })
}

test "the instrument's tables fit on a standard screen" {
  screen = after("t")
  expect screen.shows("90,000 e-") and screen.shows("8 s after each exposure, except in a stare")
  expect screen.has_line("short ones are lengthened to 10 s, or as far as is safe")
}
