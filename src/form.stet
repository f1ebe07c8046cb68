// What the astronomer enters. Each number's range is in its type, so a Form is always one that can
// be planned.
import ./instrument { Filter, Hundredths, Moon, Pattern, Readout }

pub type Magnitude = Hundredths where 0 <= it <= 30
pub type TargetMagnitude = Hundredths where 8 <= it <= 30

// The width at half height of a star's image in r, in arcseconds, as it arrives at the detector.
pub type Seeing = Hundredths where min_seeing <= it <= max_seeing

pub const min_seeing: Hundredths = 0.3
pub const max_seeing: Hundredths = 5

pub type Airmass = Hundredths where 1 <= it <= 3

// The magnitudes of light that are lost to cloud.
pub type Cloud = Hundredths where 0 <= it <= 3

// A signal-to-noise ratio.
pub type Goal = Int where 1 <= it <= 1000
pub type Hours = Hundredths where 0 <= it <= 1000

// The ends of each range may be in either order. The cloud may be anything from none to `cloud`.
pub data Sky {
  seeing_from: Seeing = 0.7,
  seeing_to: Seeing = 1.1,
  airmass_from: Airmass = 1.1,
  airmass_to: Airmass = 1.5,
  cloud: Cloud = 0,
  moon: Moon = :dark,
}

// The detector's limit is judged in the sharpest seeing at the lowest airmass, and the S/N in the
// softest at the highest. The specs read the ranges for themselves, so a slip here fails a proof.
pub fn Sky.sharpest_seeing(self) -> Seeing { min(@seeing_from, @seeing_to) }
pub fn Sky.softest_seeing(self) -> Seeing { max(@seeing_from, @seeing_to) }
pub fn Sky.lowest_airmass(self) -> Airmass { min(@airmass_from, @airmass_to) }
pub fn Sky.highest_airmass(self) -> Airmass { max(@airmass_from, @airmass_to) }

// What's known and wanted in one filter.
pub data Band {
  is_wanted: Bool = true,
  target: TargetMagnitude,
  neighbor: Magnitude?,
  goal: Goal = 20,
  // Whether fitting has to leave the goal as it is.
  is_held: Bool = false,
}

pub data Form {
  name: Text = "",
  awarded: Hours = 3,
  // Whether to plan for the goals that the award buys, in place of those entered.
  is_fitting: Bool = false,
  pattern: Pattern = :box,
  readout: Readout = :slow,
  sky: Sky = Sky {},
  // One for each filter, in the filters' order. These start as a worked example.
  bands: [Band; 5] = [
    Band { is_wanted: false, target: 24.8, neighbor: 17.3, goal: 5 },
    Band { target: 24.1, neighbor: 15.9 },
    Band { target: 23.5, neighbor: 15.2 },
    Band { target: 23.1, neighbor: 14.9, goal: 15 },
    Band { is_wanted: false, target: 22.9, neighbor: 14.8, goal: 10 },
  ],
}

pub fn Form.band(self, filter: Filter) -> Band { @bands[Int(filter)] }

// A hundredth of an hour is 36 seconds.
pub fn Form.awarded_seconds(self) -> Int { @awarded.units * 36 }
