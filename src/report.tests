import ./form { Band, Sky }
import ./instrument { Pattern }
import ./noise { Exposures }
import ./plan
import ./request { FilterRun }
import ./samples { Sample, unwanted }

test "a whole request" {
  var form = Form { name: "NGC 1300 tail" }
  form.bands[4] = Band { target: 22.9, neighbor: 9 }
  expect text(Request(form)) == """
    EXPOSURE REQUEST for NGC 1300 tail
    Kestrel imager, 2.5 m telescope

    INCOMPLETE: z unreachable. The rest fits: 2:29:33 of 3:00:00.
    S/N 20 can't be reached in z, so it's left out.
      The neighbor overloads the detector even in 1 s, the shortest exposure.

    Seeing   0.70 to 1.10 arcsec
    Airmass  1.10 to 1.50
    Sky      dark, with up to 0.00 mag of cloud
    Readout  slow
    Pattern  box, in arcsec east and north of the target:
             (0,0) (10,0) (10,10) (0,10)
    Caution  Sharper seeing, a lower airmass or more moon may overload pixels.

    Filter  Target  Neighbor  Goal   S/N  Signal  Noise  Peak  Main noise
               mag       mag                  e-     e-
    g        24.10     15.90    20  20.0   14914    745   99%  sky
    r        23.50     15.20    20  20.1   17703    880   92%  sky
    i        23.10     14.90    15  15.0   13129    870  100%  sky
    z        22.90      9.00    20     -       -      -     -  unreachable
    Clear distance in g: the S/N needs the neighbor at least 3.7 arcsec away.
    Clear distance in r: the S/N needs the neighbor at least 3.5 arcsec away.
    Clear distance in i: the S/N needs the neighbor at least 3.4 arcsec away.

    Step    Start    Takes  Action
       1  0:00:00  0:05:00  Acquire the target and a guide star
       2  0:05:00  0:00:35  Change to filter g
       3  0:05:35  0:54:00  Expose 24 × 85 s: 6 cycles of the box pattern
       4  0:59:35  0:00:35  Change to filter r
       5  1:00:10  0:52:48  Expose 36 × 38 s: 9 cycles of the box pattern
       6  1:52:58  0:00:35  Change to filter i
       7  1:53:33  0:36:00  Expose 24 × 40 s: 6 cycles of the box pattern
          2:29:33           Done

    Exposure         1:12:48
    Readout          0:58:48
    Pattern offsets  0:11:12
    Filter changes   0:01:45
    Acquisition      0:05:00
    Total            2:29:33
    Awarded          3:00:00

    """
}

test "a request with no filters has a setup, and no steps" {
  form = Form {
    pattern: :pair,
    readout: :fast,
    sky: Sky {
      seeing_from: 1.4,
      seeing_to: 0.6,
      airmass_from: 2,
      airmass_to: 1.2,
      cloud: 0.25,
      moon: :bright,
    },
    bands: [unwanted; 5],
  }

  expect text(Request(form)) == """
    EXPOSURE REQUEST for an unnamed target
    Kestrel imager, 2.5 m telescope

    EMPTY: no filter is chosen.

    Seeing   0.60 to 1.40 arcsec
    Airmass  1.20 to 2.00
    Sky      bright, with up to 0.25 mag of cloud
    Readout  fast
    Pattern  pair, in arcsec east and north of the target:
             (0,0) (10,10)
    Caution  Sharper seeing, a lower airmass or more moon may overload pixels.

    """
}

// The lines of the printed request, with one space between words.
fn printed(planned: Request) -> List<Text> {
  text(planned).lines().map(line => line.words().list().join(" "))
}

table printed_offsets(pattern: Pattern) -> Str {
  :stare => "(0,0)"
  :pair  => "(0,0) (10,10)"
  :box   => "(0,0) (10,0) (10,10) (0,10)"
  :dice  => "(0,0) (10,10) (-10,10) (-10,-10) (10,-10)"
  :grid  => "(0,0) (8,0) (8,8) (0,8) (-8,8) (-8,0) (-8,-8) (0,-8) (8,-8)"
}

test "the setup is the one that was planned for, with each range from low to high" (
  sample: Sample,
) {
  form = sample.form()
  sky = form.sky
  seeing = [sky.seeing_from, sky.seeing_to].sorted()
  airmass = [sky.airmass_from, sky.airmass_to].sorted()
  lines = printed(Request(form))
  first = lines.find_where(line => line.starts_with("Seeing")) else panic("there's no setup")
  expect lines[first..first + 6].join("\n") == """
    Seeing {seeing[0]} to {seeing[1]} arcsec
    Airmass {airmass[0]} to {airmass[1]}
    Sky {sky.moon.name}, with up to {sky.cloud} mag of cloud
    Readout {form.readout.name}
    Pattern {form.pattern.name}, in arcsec east and north of the target:
    {printed_offsets(form.pattern)}
    """
}

test "each wanted filter has a row, with what was entered and what its plan gives" (
  sample: Sample,
) {
  form = sample.form()
  lines = printed(Request(form))
  for filter in Filter.all {
    band = form.band(filter)
    rows = lines.filter(line => line.starts_with("{filter.name} "))
    warning = lines.find_where(line => line.contains("reached in {filter.name},"))
    if not band.is_wanted {
      expect rows.is_empty() and warning is none
      continue
    }

    neighbor = band.neighbor.map(star => "{star}") else "none"
    entered = "{filter.name} {band.target} {neighbor} {band.goal}"
    match plan.choose(form, filter) {
      :exposures(taken) => {
        budget = wording.budget(form, filter, taken)
        figures =
          "{wording.ratio(budget)} {budget.signal().to_fixed(0)} {budget.noise().to_fixed(0)}"
        peak = wording.peak(form, filter, taken)
        expect rows == ["{entered} {figures} {peak} {budget.dominant().title}"] and warning is none
      }
      :unreachable(obstacle) => {
        at = warning else panic("an unreachable filter isn't reported")
        expect rows == ["{entered} - - - - unreachable"]
        expect lines[at] == "S/N {band.goal} can't be reached in {filter.name}, so it's left out."
        expect lines[at + 1] == wording.reason(form, filter, obstacle)
      }
    }
  }
}

// Each filter that's given a clear distance, with that distance.
fn printed_distances(form: Form) -> List<Text> {
  printed(Request(form)).filter_map(line => match line.words().list() {
    ["Clear", "distance", "in", filter, .., distance, "arcsec", "away."] => "{filter} {distance}"
    else => none
  })
}

test "a filter that has no clear distance leaves the others theirs" {
  var form = Form {}
  form.bands[2].neighbor = each(30, none, 5)
  expect printed_distances(form) == ["g: 3.7", "i: 3.4"]
}

test "with no neighbor in the filters that are planned, nothing is said of distance" {
  var form = Form {}
  for at in 1..=3 { form.bands[at].neighbor = none }
  expect not ["distance", "away"].any(word => text(Request(form)).contains(word))
}

test "just the planned filters are given their clear distances" (sample: Sample) {
  form = sample.form()
  planned = Filter.all.filter(
    filter => form.band(filter).is_wanted and plan.choose(form, filter) is :exposures(_)
  )
  expect printed_distances(form)
    == planned.filter_map(filter => "{filter.name}: {try clearance.distance(form, filter)}")
}

fn read_number(shown: Str) -> Int { shown.to_int() else panic("that isn't a number") }

fn read_clock(shown: Str) -> Int {
  [hours, minutes, seconds] =
    shown.split(':').filter_map(part => part.to_int()) else panic("that isn't a time")
  hours * 3600 + minutes * 60 + seconds
}

// An operator who does just what the printed steps say. The figures here are copied from the
// instrument's tables, so that the code shares none of them.
type Operator {
  readout_seconds: Int,
  points: Int,
  // The filter that's in the beam.
  filter: Filter? = none,
  taken: List<FilterRun> = [],
  // The seconds spent, under the titles that the request gives them.
  spent: Map<Text, Int> = Map(),
}

fn Operator.now(self) -> Int { @spent.values().sum() }
fn Operator.spend(edit self, title: Str, seconds: Int) { @spent.get_or_insert(title, 0) += seconds }

fn Operator.follow(edit self, action: [Str], pattern: Pattern) {
  match action {
    ["Acquire", ..] => @spend("Acquisition", 300)
    ["Change", "to", "filter", name] => {
      @filter = Filter.from_name(name)
      @spend("Filter changes", 35)
    }
    ["Expose", count, "×", length, "s", "without", "moving"] => {
      expect @points == 1
      @expose(read_number(count), read_number(length))
    }
    ["Expose", count, "×", length, "s:", cycles, noun, "of", "the", name, "pattern"] => {
      expect name == pattern.name and noun == if cycles == "1" { "cycle" } else { "cycles" }
      expect read_number(cycles) * @points == read_number(count)
      @expose(read_number(count), read_number(length))
    }
    else => panic("the operator doesn't know this step")
  }
}

fn Operator.expose(edit self, count: Int, seconds: Int) {
  var point = 0
  for _ in 0..count {
    @spend("Exposure", seconds)
    @spend("Readout", @readout_seconds)
    next = (point + 1) % @points
    @spend("Pattern offsets", if next == point { 0 } else { 8 })
    point = next
  }

  expect point == 0
  filter = @filter else panic("no filter was changed to")
  @taken.push(FilterRun { filter, exposures: Exposures { seconds, count } })
}

test "an operator who follows the printed steps takes what was planned, on time" (sample: Sample) {
  form = sample.form()
  planned = Request(form)
  lines = printed(planned)
  var operator = Operator {
    readout_seconds: if form.readout is :slow { 42 } else { 12 },
    points: printed_offsets(form.pattern).words().count(),
  }

  steps = lines.filter(line => line.words().first()?.to_int() is not none)
  for index, line in steps {
    words = line.words().list()
    start = operator.now()
    operator.follow(words[3..], form.pattern)
    expect read_number(words[0]) == index + 1
    expect read_clock(words[1]) == start and read_clock(words[2]) == operator.now() - start
  }

  expect operator.taken == planned.runs and operator.now() == planned.total_seconds()
  if steps.is_empty() { return }

  expect lines.has("{clock(operator.now())} Done") and lines.has("Total {clock(operator.now())}")
  expect lines.has("Awarded {clock(form.awarded.units * 3600 / 100)}")
  for title, seconds in operator.spent { expect lines.has("{title} {clock(seconds)}") }
}

test "a fitted request gives both goals, marks those held and says what was lowered" {
  var entered = Form { is_fitting: true, awarded: 0.5 }
  entered.bands[1].is_held = true
  entered.bands[2].goal = 250
  entered.bands[4] = Band { target: 22.9, neighbor: 9 }
  (top, _) = text(Request(entered)).cut_text("\n\nSeeing")
  expect top == """
    EXPOSURE REQUEST for an unnamed target
    Kestrel imager, 2.5 m telescope

    INCOMPLETE: z unreachable. The rest is 0:38:45 over the award.
    S/N 1 can't be reached in z, so it's left out.
      The neighbor overloads the detector even in 1 s, the shortest exposure.
    The goal in r was lowered from 250 to 1.
      No award could buy S/N 250 in r.
      Flat-field errors keep S/N under 200 with the box pattern.
    The goal in i was lowered from 15 to 1.

    The goals were fitted to the award.
    Filter  Entered goal  Working goal
    g                 20            20  held
    r                250             1
    i                 15             1
    """
}

test "no award can buy a goal that the target is too faint for" {
  var entered = Form { is_fitting: true, awarded: 1000 }
  entered.bands[2].target = 28
  expect text(Request(entered)).contains("""
    The goal in r was lowered from 20 to 1.
      No award could buy S/N 20 in r.
      The most that can be taken, 996 × 41 s, gives only S/N 1.7.
    """)
}

test "a fitted request says just what became of each planned filter's goal" (sample: Sample) {
  entered = sample.fitting_form()
  planned = Request(entered)
  lines = printed(planned)
  expect lines.has("The goals were fitted to the award.")
  for filter in Filter.all {
    (name, band) = (filter.name, entered.band(filter))
    working = planned.working.band(filter).goal
    is_planned = planned.runs.any(run => run.filter == filter)
    is_lowered = is_planned and working < band.goal
    mark = if band.is_held { " held" } else { "" }
    expect lines.has("{name} {band.goal} {working}{mark}") == is_planned
    expect lines.has("The goal in {name} was lowered from {band.goal} to {working}.") == is_lowered
    expect lines.has("No award could buy S/N {band.goal} in {name}.")
      == (is_lowered and Request(sample.form()).refusals.any(refusal => refusal.filter == filter))

    start = if band.is_held { band.goal } else { 1 }
    expect lines.has("S/N {start} can't be reached in {name}, so it's left out.")
      == (band.is_wanted and not is_planned)
  }
}

fn from_the_setup(planned: Request) -> Text {
  text(planned).cut_text("\nSeeing").1 else panic("there's no setup")
}

test "the rest of a fitted request is what entering its working goals would give" (sample: Sample) {
  fitted = Request(sample.fitting_form())
  expect from_the_setup(fitted)
    == from_the_setup(Request(Form { ..fitted.working, is_fitting: false }))
}

test "with fitting off, a hold changes nothing that's printed" (sample: Sample) {
  var unheld = sample.form()
  for edit band in unheld.bands { band.is_held = false }
  expect text(Request(sample.form())) == text(Request(unheld))
}
