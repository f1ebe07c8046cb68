// Draws the form. It's laid out for 80 columns.
import unicode
import extra/term_ui as ui
import extra/tui { Run, Style }
import ./app { App }
import ./fields { Field }
import ./instrument { Filter }

const muted = Style { dim: true }

pub fn show(state: App) {
  ui.row(() => {
    ui.panel("Kestrel exposure request", width: :fill, padding: (1, 0), () => observation(state))
    ui.panel("Expected sky", width: :fill, padding: (1, 0), () => sky(state))
  })

  ui.panel("Filters", padding: (1, 0), () => filters(state))
}

fn observation(state: App) {
  asked = state.form
  readout = "  {asked.readout.seconds} s, {asked.readout.noise} e- of noise"
  points = asked.pattern.points.with_noun("point", "points")
  line([plain("Target  "), cell(state, :name, 28)])
  line([plain("Awarded "), cell(state, :awarded, 9), note(" hours")])
  line([plain("Pattern "), cell(state, :pattern, 9), note(" {points}")])
  line([plain("Readout "), cell(state, :readout, 8), note(readout)])
}

fn sky(state: App) {
  line([
    plain("Seeing  "),
    cell(state, :seeing_from, 7),
    note(" to "),
    cell(state, :seeing_to, 7),
    note(" arcsec"),
  ])
  line([
    plain("Airmass "),
    cell(state, :airmass_from, 7),
    note(" to "),
    cell(state, :airmass_to, 7),
  ])
  line([plain("Moon    "), cell(state, :moon, 8)])
  line([plain("Cloud   "), cell(state, :cloud, 7), note(" mag at most")])
}

fn filters(state: App) {
  line([note("   Use  Target  Neighbor Goal")])
  for filter in Filter.all {
    line([
      Run { text: "{filter.name} ", style: Style { bold: true } },
      cell(state, :wanted(filter), 5),
      cell(state, :target(filter), 8),
      cell(state, :neighbor(filter), 9),
      cell(state, :goal(filter), 7),
    ])
  }
}

// A field, with a space on each side.
fn cell(state: App, field: Field, width: Int) -> Run {
  is_selected = field == state.field
  is_unused = field.filter() is some(filter) and not state.form.band(filter).is_wanted
  content = if is_selected and state.draft is some(typed) {
    "{typed}_"
  } else {
    value = field.value(state.form)
    if value.is_empty() { "none" } else { value }
  }

  style = Style {
    color: if is_selected and state.is_refused { :red } else { :cyan },
    reverse: is_selected,
    dim: is_unused and not is_selected,
  }

  Run { text: " {unicode.pad_end(ending(content, width - 2), width - 2)} ", style }
}

// Text that's too wide keeps its end, where the typing is.
fn ending(text: Str, width: Int) -> Text {
  if unicode.display_width(text) <= width { return text }
  var kept = ""
  for grapheme in reverse unicode.graphemes(text).list() {
    if unicode.display_width(kept) + unicode.display_width(grapheme) >= width { break }
    kept.insert(0, grapheme)
  }

  "…{kept}"
}

fn line(take runs: List<Run>) { ui.styled_text(runs, wraps: false) }
fn plain(text: Str) -> Run { Run { text } }
fn note(text: Str) -> Run { Run { text, style: muted } }
