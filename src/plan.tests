import ./form { Band, Magnitude, Sky }
import ./noise { Budget }
import ./samples { Sample, faint, in_every_filter }

fn chosen_in_r(band: Band, pattern: Pattern = :box) -> Plan {
  choose(Form { ..in_every_filter(band), pattern }, :r)
}

fn exposures(count: Count, seconds: Seconds) -> Plan { :exposures(Exposures { seconds, count }) }

// The figures in these two come from a search of every length and count, in floating point.
test "with no neighbor, one cycle of long exposures is quickest" {
  expect chosen_in_r(Band { target: 23.5, neighbor: none, goal: 20 }) == exposures(4, 317)
}

test "a bright neighbor forces more and shorter exposures" {
  expect chosen_in_r(faint) == exposures(36, 38)
}

test "an easy goal still gets a whole pattern" {
  pattern = each(Pattern.all)
  expect chosen_in_r(Band { target: 16, neighbor: none, goal: 1 }, pattern)
    == exposures(pattern.points, 10)
}

test "short exposures are lengthened only as far as is safe" {
  (neighbor, seconds): (Magnitude, Seconds) =
    each((11.5, 1), (12, 2), (13, 5), (13.65, 9), (13.7, 10), (13.8, 10))

  expect chosen_in_r(Band { target: 19, neighbor, goal: 20 }) == exposures(4, seconds)
}

test "a target's own light can keep its exposures short" {
  expect chosen_in_r(Band { target: 13, neighbor: none, goal: 20 }) == exposures(4, 5)
}

test "lengthened exposures keep their count, even if that's several cycles" {
  // 8 × 8 s would reach the goal, and 11 s is the longest that's safe.
  expect chosen_in_r(Band { target: 21.5, neighbor: 13.8, goal: 20 }) == exposures(8, 10)
}

// The rules in NOTES.md, one after the other: the quickest plan, and then a second at a time.
fn slowly_chosen(form: Form, filter: Filter) -> Exposures? {
  band = form.band(filter)
  aperture = Aperture(form, filter)
  safe = List
    .filled_by(900, at => at + 1)
    .filter(seconds => saturation.peak_electrons(filter, band, form.sky, seconds) <= 90_000)
  candidates = safe.filter_map(seconds => {
    needed = try aperture.fewest_exposures(form.pattern, seconds, band.goal)
    Exposures { seconds, count: try Count.of(needed.round_up(form.pattern.points)) }
  })

  var chosen = try candidates.min_by(each => (duration(form, each), -each.seconds))
  while chosen.seconds < 10 and safe.has(chosen.seconds + 1) { chosen.seconds += 1 }
  chosen
}

test "a plan is the quickest, lengthened if it's short" (sample: Sample, filter: Filter) {
  form = sample.form()
  match choose(form, filter) {
    :exposures(chosen) => expect slowly_chosen(form, filter) == chosen
    :unreachable(_) => expect slowly_chosen(form, filter) is none
  }
}

test "each obstacle is told apart" {
  expect chosen_in_r(Band { target: 23.5, neighbor: 9, goal: 20 }) == :unreachable(:too_bright)
  expect chosen_in_r(Band { target: 8, neighbor: none, goal: 20 }) == :unreachable(:too_bright)
  expect chosen_in_r(Band { target: 17, neighbor: none, goal: 200 }) == :unreachable(:flat_field)
  expect chosen_in_r(Band { target: 30, neighbor: none, goal: 20 })
    == :unreachable(:too_faint(Exposures { seconds: 900, count: 996 }))
}

test "more points lift the flat field's ceiling" {
  expect chosen_in_r(Band { target: 17, neighbor: none, goal: 200 }, :grid) is :exposures(_)
}

test "a plan keeps its quality when the night is better than feared" (
  form: Form,
  filter: Filter,
  other: Sky,
) {
  :exposures(chosen) = choose(form, filter) else return
  seeing = min(other.seeing_from, max(form.sky.seeing_from, form.sky.seeing_to))
  airmass = min(other.airmass_from, max(form.sky.airmass_from, form.sky.airmass_to))
  sky = Sky {
    seeing_from: seeing,
    seeing_to: seeing,
    airmass_from: airmass,
    airmass_to: airmass,
    cloud: min(other.cloud, form.sky.cloud),
    moon: form.sky.moon,
  }

  aperture = Aperture(Form { ..form, sky }, filter)
  ratio = Budget { aperture, pattern: form.pattern, exposures: chosen }.signal_to_noise()
  expect ratio >= F64(form.band(filter).goal) * (1.0 - 1e-12)
}
