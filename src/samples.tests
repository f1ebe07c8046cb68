// The forms that other tests share: some that are fixed, and then those that are generated.
import random
import ./form { Band, Form, Sky }
import ./instrument { Hundredths, Moon, Pattern, Readout }
import ./request { Request, Verdict }

pub const unwanted = Band { is_wanted: false, target: 20, neighbor: none }

// This needs 36 exposures of 38 s in r.
pub const faint = Band { target: 23.5, neighbor: 15.2 }

// This neighbor overloads the detector even in 1 s.
pub const dazzled = Band { target: 23.5, neighbor: 3 }

pub fn in_every_filter(band: Band, sky: Sky = Sky {}) -> Form { Form { sky, bands: [band; 5] } }

pub fn only_in_r(band: Band) -> Form {
  Form { bands: [unwanted, unwanted, band, unwanted, unwanted] }
}

// One exposure of 19 s takes 300 + 35 + 19 + 42 = 396 s, which is 0.11 hours.
pub const fills_its_award = Form {
  ..only_in_r(Band { target: 21.83, neighbor: none, goal: 10 }),
  pattern: :stare,
  awarded: 0.11,
}

// A generated Form leans toward the ends of its ranges. A typical one is what an astronomer might
// enter, so most of its filters have plans, of many lengths and counts.
pub type Sample = extreme(Form) | typical(seed: u32)

// The form with fitting off.
pub fn Sample.form(self) -> Form {
  match self {
    // A generated name may hold line breaks, which can't be typed or pasted.
    :extreme(form) => Form { ..form, name: "", is_fitting: false }
    :typical(seed) => typical_form(seed)
  }
}

pub fn Sample.fitting_form(self) -> Form { Form { ..@form(), is_fitting: true } }

fn typical_form(seed: u32) -> Form {
  var rng = random.new(seed)
  var form = Form {
    awarded: between(edit rng, 0, 8),
    pattern: Pattern.all[rng.below(Pattern.all.size)],
    readout: Readout.all[rng.below(Readout.all.size)],
    sky: Sky {
      seeing_from: between(edit rng, 0.4, 1.6),
      seeing_to: between(edit rng, 0.4, 1.6),
      airmass_from: between(edit rng, 1, 2),
      airmass_to: between(edit rng, 1, 2),
      cloud: between(edit rng, 0, 0.5),
      moon: Moon.all[rng.below(Moon.all.size)],
    },
  }

  for edit band in form.bands {
    band = Band {
      is_wanted: rng.chance(0.5),
      target: between(edit rng, 17, 24),
      neighbor: if rng.chance(0.7) { between(edit rng, 10, 20) } else { none },
      goal: rng.between(1, if rng.chance(0.2) { 200 } else { 30 }),
    }
  }

  for edit band in form.bands { band.is_held = rng.chance(0.2) }
  form
}

fn between(edit rng: random.Rng, low: Hundredths, high: Hundredths) -> Hundredths {
  Hundredths.units(rng.between(low.units, high.units))
}

test "typical forms meet every verdict and obstacle, and take several cycles of every pattern" {
  drawn = List.filled_by(200, seed => Sample.typical(u32(seed)))
  requests = drawn.map(sample => Request(sample.form()))
  fitted = drawn.map(sample => Request(sample.fitting_form()))
  obstacles = requests.flat_map(planned => planned.refusals.map(refusal => refusal.obstacle))
  for verdict in Verdict.all {
    expect requests.any(planned => planned.verdict() == verdict) == (verdict is not :reduced)
    expect fitted.any(planned => planned.verdict() == verdict)
  }

  expect obstacles.has(:too_bright) and obstacles.has(:flat_field)
  expect obstacles.any(obstacle => obstacle is :too_faint(_))
  for pattern in Pattern.all {
    runs =
      requests.filter(planned => planned.working.pattern == pattern).flat_map(each => each.runs)
    expect runs.any(run => run.exposures.count > pattern.points)
    expect runs.any(run => run.exposures.seconds < 10)
  }
}
