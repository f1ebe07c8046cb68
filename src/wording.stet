// The words and figures that the screen and the printed request share.
import ./form { Form }
import ./instrument { Filter, Tenths }
import ./noise { Aperture, Budget, Exposures }
import ./plan { Obstacle }
import ./request { Request }
import ./saturation

pub fn clock(seconds: Int) -> Text {
  require seconds >= 0

  "{seconds / 3600}:{(seconds / 60 % 60).zero_pad(2)}:{(seconds % 60).zero_pad(2)}"
}

expect clock(0) == "0:00:00" and clock(3599) == "0:59:59" and clock(360_061) == "100:01:01"

pub fn names(filters: [Filter]) -> Text { filters.map(filter => filter.name).join(", ") }

pub fn exposures(taken: Exposures) -> Text { "{taken.count} × {taken.seconds} s" }

pub fn cycles(form: Form, taken: Exposures) -> Text {
  (taken.count / form.pattern.points).with_noun("cycle", "cycles")
}

pub fn budget(form: Form, filter: Filter, taken: Exposures) -> Budget {
  Budget { aperture: Aperture(form, filter), pattern: form.pattern, exposures: taken }
}

// This rounds down, so that a ratio that misses its goal never looks as if it met it.
pub fn ratio(shown: Budget) -> Text {
  tenths = Tenths.from_float(shown.signal_to_noise(), :down) else panic("the flat field bounds it")
  "{tenths}"
}

// The fullest pixel, as a share of the detector's limit, rounded up.
pub fn peak(form: Form, filter: Filter, taken: Exposures) -> Text {
  electrons = saturation.peak_electrons(filter, form.band(filter), form.sky, taken.seconds)
  "{(electrons * 100).ceil_div(instrument.pixel_limit)}%"
}

// One line of at most 80 columns that compares the request with the award.
pub fn verdict(planned: Request) -> Text {
  total = planned.total_seconds()
  awarded = planned.working.awarded_seconds()
  usage = "{clock(total)} of the {clock(awarded)} awarded"
  match planned.verdict() {
    :empty => "EMPTY: no filter is chosen."
    :fits => "FITS: takes {usage}, with {clock(awarded - total)} to spare."
    :reduced => "REDUCED: {names(planned.lowered())} lowered. Takes {usage}."
    :too_long => "TOO LONG: takes {usage}, which is {clock(total - awarded)} over."
    :incomplete => {
      left_out = names(planned.refusals.map(refusal => refusal.filter))
      rest = if planned.runs.is_empty() {
        "Nothing is left to observe."
      } else if total > awarded {
        "The rest is {clock(total - awarded)} over the award."
      } else if planned.lowered().is_empty() {
        "The rest fits: {clock(total)} of {clock(awarded)}."
      } else {
        "The rest, reduced: {clock(total)} of {clock(awarded)}."
      }

      "INCOMPLETE: {left_out} unreachable. {rest}"
    }
  }
}

// Why a filter's goal can't be reached.
pub fn reason(form: Form, filter: Filter, obstacle: Obstacle) -> Text {
  band = form.band(filter)
  match obstacle {
    :too_bright => {
      brighter = min(band.target, band.neighbor else band.target)
      if not saturation.overloads_alone(filter, brighter, form.sky) {
        return "Together, the target and the neighbor overload the detector even in 1 s."
      }

      star = if band.neighbor == brighter { "neighbor" } else { "target" }
      "The {star} overloads the detector even in 1 s, the shortest exposure."
    }
    :flat_field => {
      ceiling = (noise.squared_ceiling(form.pattern) - 1).isqrt() + 1
      "Flat-field errors keep S/N under {ceiling} with the {form.pattern.name} pattern."
    }
    :too_faint(most) => {
      best = ratio(budget(form, filter, most))
      "The most that can be taken, {exposures(most)}, gives only S/N {best}."
    }
  }
}
