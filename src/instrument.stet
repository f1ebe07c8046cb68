// The tables of Kestrel, an invented imager on a 2.5 m telescope.

pub const title = "Kestrel imager, 2.5 m telescope"

// Magnitudes, arcseconds and airmasses are all given to two places.
pub type Hundredths = Decimal(2)

// An S/N or a clear distance is shown to one place.
pub type Tenths = Decimal(1)

// - `zero_point` is the magnitude that gives one electron a second, above the atmosphere.
// - `extinction` is the magnitudes lost for each airmass.
// - `blur_percent` is the width of a star's image, as a percentage of its width in r.
pub table Filter | zero_point: Hundredths | extinction: Hundredths | blur_percent: Int {
  u              | 24.60                  | 0.50                   | 112
  g              | 26.60                  | 0.18                   | 105
  r              | 26.50                  | 0.10                   | 100
  i              | 26.10                  | 0.06                   | 96
  z              | 25.20                  | 0.05                   | 93
}

pub type Moon = dark | gray | bright

// The sky's brightness at the telescope, in magnitudes per square arcsecond.
pub table sky_brightness(filter: Filter, moon: Moon) -> Hundredths {
  :u | :dark   => 22.40
  :u | :gray   => 20.60
  :u | :bright => 18.20
  :g | :dark   => 22.20
  :g | :gray   => 21.00
  :g | :bright => 18.90
  :r | :dark   => 21.20
  :r | :gray   => 20.60
  :r | :bright => 19.20
  :i | :dark   => 20.30
  :i | :gray   => 20.00
  :i | :bright => 19.00
  :z | :dark   => 19.00
  :z | :gray   => 18.90
  :z | :bright => 18.40
}

// `noise` is in electrons per pixel.
pub table Readout | noise: Int | seconds: Int {
  slow            | 4          | 42
  fast            | 9          | 12
}

pub table Pattern | points: Int {
  stare           | 1
  pair            | 2
  box             | 4
  dice            | 5
  grid            | 9
}

// Where each of a pattern's points is, in arcseconds east and north of the first.
pub fn Pattern.offsets(self) -> List<(Int, Int)> {
  match self {
    :stare => [(0, 0)]
    :pair => [(0, 0), (10, 10)]
    :box => [(0, 0), (10, 0), (10, 10), (0, 10)]
    :dice => [(0, 0), (10, 10), (-10, 10), (-10, -10), (10, -10)]
    :grid => [(0, 0), (8, 0), (8, 8), (0, 8), (-8, 8), (-8, 0), (-8, -8), (0, -8), (8, -8)]
  }
}

pub const pixels_per_arcsecond = 5

// The most electrons that a pixel may collect in one exposure.
pub const pixel_limit = 90_000
pub const dark_electrons_per_hour = 18

// The flat field is good to one part in this many at each point of a pattern. The errors at
// different points are independent, so only more points average them down, and more time doesn't.
pub const flat_field_precision = 100

// The shutter takes whole seconds. Cosmic rays spoil an exposure that's longer than this.
pub const longest_exposure = 900

// The shutter takes a moment to open and close, so an exposure shorter than this is unevenly lit.
pub const shortest_even_exposure = 10

// The most exposures that the sequencer takes through one filter.
pub const most_exposures = 999

pub const acquisition_seconds = 300
pub const filter_change_seconds = 35
pub const offset_seconds = 8

test "a pattern starts on the target, and has as many different places as it has points" {
  pattern = each(Pattern.all)
  offsets = pattern.offsets()
  expect offsets[0] == (0, 0)
  expect offsets.size == pattern.points and Set.of(offsets).size == pattern.points
}

test "more moon makes a brighter sky" {
  filter = each(Filter.all)
  expect sky_brightness(filter, :dark) > sky_brightness(filter, :gray)
  expect sky_brightness(filter, :gray) > sky_brightness(filter, :bright)
}
