// The instrument's tables, as a page for the astronomer to read.
import unicode
import ./instrument { Filter, Moon, Pattern, Readout }

pub fn text() -> Text {
  sections: List<Text> = [filter_table(), detector_table(), overhead_table()]
  sections.join("\n")
}

fn filter_table() -> Text {
  var rows: List<List<Text>> = [
    ["Filter", "Zero point", "Extinction", "Width", "Dark sky", "Gray sky", "Bright sky"],
    ["", "mag", "mag/airmass", "of r", "mag/as²", "mag/as²", "mag/as²"],
  ]
  for filter in Filter.all {
    optics: List<Text> = [
      filter.name,
      "{filter.zero_point}",
      "{filter.extinction}",
      "{filter.blur_percent}%",
    ]
    rows.push(optics + Moon.all.map(moon => "{instrument.sky_brightness(filter, moon)}"))
  }

  unicode.format_table(rows, [:left, :right, :right, :right, :right, :right, :right])
}

fn detector_table() -> Text {
  readouts = Readout.all.map(mode => "{mode.name} {mode.seconds} s, noise {mode.noise} e-")
  patterns = Pattern.all.map(pattern => "{pattern.name} {pattern.points}")
  even = instrument.shortest_even_exposure
  rows: List<List<Text>> = [
    ["Pixels", "{instrument.pixels_per_arcsecond} to the arcsecond"],
    ["Pixel limit", "{instrument.pixel_limit.with_commas()} e-"],
    ["Dark current", "{instrument.dark_electrons_per_hour} e- an hour in each pixel"],
    ["Flat field", "good to 1 part in {instrument.flat_field_precision} at each point"],
    ["Readout", readouts.join("; ")],
    [
      "Exposures",
      "1 to {instrument.longest_exposure} s, up to {instrument.most_exposures} a filter",
    ],
    ["", "short ones are lengthened to {even} s, or as far as is safe"],
    ["Pattern points", patterns.join(", ")],
  ]
  unicode.format_table(rows, [])
}

fn overhead_table() -> Text {
  rows: List<List<Text>> = [
    ["Acquisition", "{instrument.acquisition_seconds} s, once"],
    ["Filter change", "{instrument.filter_change_seconds} s for each filter, including the first"],
    ["Pattern offset", "{instrument.offset_seconds} s after each exposure, except in a stare"],
  ]
  unicode.format_table(rows, [])
}
