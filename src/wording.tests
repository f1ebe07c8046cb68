import ./form { Band, Hours, Sky, TargetMagnitude }
import ./instrument { Hundredths }
import ./samples { Sample, dazzled, faint, fills_its_award, in_every_filter, unwanted }

fn verdict_for(g: Band, r: Band, awarded: Hours, is_fitting: Bool = false) -> Text {
  verdict(Request(Form { awarded, is_fitting, bands: [unwanted, g, r, unwanted, unwanted] }))
}

fn reason_for(band: Band, pattern: instrument.Pattern = :box) -> Text {
  form = Form { ..in_every_filter(band), pattern }
  :unreachable(obstacle) = plan.choose(form, :r) else panic("it has a plan")
  reason(form, :r, obstacle)
}

test "the verdict compares the total with the award" {
  expect verdict_for(unwanted, faint, 1)
    == "FITS: takes 0:58:23 of the 1:00:00 awarded, with 0:01:37 to spare."
  expect verdict_for(unwanted, faint, 0.5)
    == "TOO LONG: takes 0:58:23 of the 0:30:00 awarded, which is 0:28:23 over."
  expect verdict_for(unwanted, unwanted, 1) == "EMPTY: no filter is chosen."
}

test "an incomplete verdict names the filters, and still accounts for the rest" {
  expect verdict_for(dazzled, faint, 1)
    == "INCOMPLETE: g unreachable. The rest fits: 0:58:23 of 1:00:00."
  expect verdict_for(dazzled, faint, 0.5)
    == "INCOMPLETE: g unreachable. The rest is 0:28:23 over the award."
  expect verdict_for(dazzled, dazzled, 1)
    == "INCOMPLETE: g, r unreachable. Nothing is left to observe."
}

test "the brighter star is blamed for an overload" {
  expect reason_for(dazzled).starts_with("The neighbor overloads the detector")
  expect reason_for(Band { target: 8, neighbor: each(none, 20) })
    .starts_with("The target overloads")
}

test "the star that's blamed is the brighter one, even if both are bright" {
  expect reason_for(Band { target: 8, neighbor: 8.01 }).starts_with("The target overloads")
  expect reason_for(Band { target: 8, neighbor: each(8, 7.99) })
    .starts_with("The neighbor overloads")
}

test "neither star is blamed alone for an overload that takes the light of both" {
  // In 1 s, each fills two thirds of a pixel.
  expect reason_for(Band { target: 11.6, neighbor: each(11.6, 11.7) })
    == "Together, the target and the neighbor overload the detector even in 1 s."
}

fn is_too_bright_alone(star: TargetMagnitude, filter: Filter, sky: Sky) -> Bool {
  saturation.safe_seconds(filter, Band { target: star, neighbor: none }, sky) == 0
}

// Stars on each side of the brightest that 1 s can take.
fn near_the_limit(filter: Filter, sky: Sky) -> List<TargetMagnitude> {
  var brightest: TargetMagnitude = 8
  while is_too_bright_alone(brightest, filter, sky) { brightest += 0.01 }
  [-100, -1, 0, 50, 200].filter_map(step => TargetMagnitude.of(brightest + Hundredths.units(step)))
}

test "a star that's blamed overloads the detector by itself, and both are only if neither does" (
  filter: Filter,
  sky: Sky,
) {
  stars = near_the_limit(filter, sky)
  for target in stars {
    for neighbor in stars {
      form = in_every_filter(Band { target, neighbor }, sky)
      :unreachable(obstacle) = plan.choose(form, filter) else continue
      said = reason(form, filter, obstacle)
      if said.starts_with("The target overloads") {
        expect is_too_bright_alone(target, filter, sky)
      } else if said.starts_with("The neighbor overloads") {
        expect is_too_bright_alone(neighbor, filter, sky)
      } else {
        expect said.starts_with("Together")
        expect not [target, neighbor].any(star => is_too_bright_alone(star, filter, sky))
      }
    }
  }
}

test "the best S/N of a target that's too faint is its own filter's, and is under the goal" (
  sample: Sample,
) {
  form = sample.form()
  for refusal in Request(form).refusals {
    :too_faint(most) = refusal.obstacle else continue
    best = ratio(budget(form, refusal.filter, most))
    expect (Tenths.read(best) else panic("that isn't a ratio")).units
      < form.band(refusal.filter).goal * 10
    expect reason(form, refusal.filter, refusal.obstacle)
      == "The most that can be taken, {most.count} × {most.seconds} s, gives only S/N {best}."
  }
}

test "a goal that's too high is given the limit that it met" {
  expect reason_for(Band { ..faint, goal: 200 })
    == "Flat-field errors keep S/N under 200 with the box pattern."
  expect reason_for(Band { ..faint, goal: 224 }, :dice)
    == "Flat-field errors keep S/N under 224 with the dice pattern."
  expect reason_for(Band { target: 28, neighbor: 15.2 })
    == "The most that can be taken, 996 × 41 s, gives only S/N 1.7."
}

test "the longest verdicts fit on a line" {
  slow = Band { target: 28.6, neighbor: none, goal: 4 }
  others = each(slow, dazzled)
  form = Form { awarded: each(0, 100, 1000), bands: [others, others, slow, others, others] }
  expect Request(form).total_seconds() > 100 * 3600
  expect verdict(Request(form)).size <= 80
}

test "a plan's S/N is shown rounded down, and its peak pixel rounded up" (sample: Sample) {
  form = sample.form()
  for run in Request(form).runs {
    band = form.band(run.filter)
    noise_budget = budget(form, run.filter, run.exposures)
    shown = Tenths.read(ratio(noise_budget)) else panic("that isn't a ratio")
    expect shown.units >= band.goal * 10
    expect F64(shown) <= noise_budget.signal_to_noise() < F64(shown) + 0.1

    electrons = saturation.peak_electrons(run.filter, band, form.sky, run.exposures.seconds)
    percent = peak(form, run.filter, run.exposures).trim_suffix("%").to_int()
      else panic("that isn't a percentage")
    expect percent <= 100 and (percent - 1) * 900 < electrons <= percent * 900
  }
}

test "the verdict's figures are the total, the award and the difference" (sample: Sample) {
  planned = Request(sample.form())
  total = planned.total_seconds()
  awarded = planned.working.awarded.units * 3600 / 100
  gap = clock((total - awarded).abs())
  usage = "takes {clock(total)} of the {clock(awarded)} awarded"
  left_out = Filter.all.filter(
    filter => planned.working.band(filter).is_wanted
      and plan.choose(planned.working, filter) is :unreachable(_)
  )
  warning = "INCOMPLETE: {left_out.map(filter => filter.name).join(", ")} unreachable."
  expect verdict(planned) == match (left_out.is_empty(), total) {
    (true, 0) => "EMPTY: no filter is chosen."
    (true, _) if total <= awarded => "FITS: {usage}, with {gap} to spare."
    (true, _) => "TOO LONG: {usage}, which is {gap} over."
    (false, 0) => "{warning} Nothing is left to observe."
    (false, _) if total <= awarded => "{warning} The rest fits: {clock(total)} of {clock(awarded)}."
    (false, _) => "{warning} The rest is {gap} over the award."
  }
}

test "the rest of an incomplete request fits an award that it fills exactly" {
  var form = fills_its_award
  form.bands[1] = dazzled
  expect verdict(Request(form)) == "INCOMPLETE: g unreachable. The rest fits: 0:06:36 of 0:06:36."
}

test "a reduced verdict names the filters that were lowered" {
  var entered = Form { awarded: 2, is_fitting: true }
  expect verdict(Request(entered))
    == "REDUCED: g, r, i lowered. Takes 1:56:09 of the 2:00:00 awarded."

  entered.bands[2].is_held = true
  expect verdict(Request(entered)) == "REDUCED: g, i lowered. Takes 1:58:13 of the 2:00:00 awarded."
}

test "an incomplete verdict doesn't say that the rest fits if it was lowered" {
  expect verdict_for(dazzled, faint, 1, is_fitting: true)
    == "INCOMPLETE: g unreachable. The rest fits: 0:58:23 of 1:00:00."
  expect verdict_for(dazzled, Band { ..faint, goal: 21 }, 1, is_fitting: true)
    == "INCOMPLETE: g unreachable. The rest, reduced: 0:58:23 of 1:00:00."
}

test "the longest fitted verdicts fit on a line" {
  slow = Band { target: 28, neighbor: none, goal: 100 }
  others = each(slow, dazzled)
  bands = [others, others, slow, others, others]
  planned = Request(Form { awarded: 1000, is_fitting: true, bands })
  expect planned.total_seconds() > 100 * 3600 and planned.lowered().size == planned.runs.size
  expect verdict(planned).size <= 80
}
