// Draws the form, with each filter's plan beside what was entered for it.
import unicode
import extra/term_ui as ui
import extra/tui { Run, Style }
import ./app { App }
import ./fields { Field }
import ./form { Form }
import ./instrument { Filter }
import ./noise_panel
import ./plan
import ./request { Request }
import ./wording

const muted = Style { dim: true }

// The room that the fields need. The noise panel is shown below them if there's more.
pub const columns_needed = 80
pub const rows_needed = 14

pub fn show(state: App, rows: Int) {
  ui.row(() => {
    ui.panel("Kestrel exposure request", width: :fill, padding: (1, 0), () => observation(state))
    ui.panel("Expected sky", width: :fill, padding: (1, 0), () => sky(state))
  })

  ui.panel(filters_title(state.entered), padding: (1, 0), () => filters(state))
  if rows >= rows_needed + noise_panel.height {
    noise_panel.show(state.request, state.watched_filter())
  }
}

fn observation(state: App) {
  entered = state.entered
  readout = "  {entered.readout.seconds} s, noise {entered.readout.noise} e-"
  points = entered.pattern.points.with_noun("point", "points")
  line([plain("Target  "), cell(state, :name, 28)])
  line([plain("Awarded "), cell(state, :awarded, 9), note(" hours")])
  line([plain("Pattern "), cell(state, :pattern, 9), note(" {points}")])
  line([plain("Readout "), cell(state, :readout, 8), note(readout)])
}

fn sky(state: App) {
  line([
    plain("Seeing  "),
    cell(state, :seeing_from, 7),
    note(" to "),
    cell(state, :seeing_to, 7),
    note(" arcsec"),
  ])
  line([
    plain("Airmass "),
    cell(state, :airmass_from, 7),
    note(" to "),
    cell(state, :airmass_to, 7),
  ])
  line([plain("Moon    "), cell(state, :moon, 8)])
  line([plain("Cloud   "), cell(state, :cloud, 7), note(" mag at most")])
}

// This goes in the title, since a screen of 80 by 24 has no other room for it.
fn filters_title(entered: Form) -> Text {
  fitting = if entered.is_fitting { "on" } else { "off" }
  held = Filter.all.filter(filter => entered.band(filter).is_held)
  names = if held.is_empty() { "none" } else { wording.names(held) }
  "Filters. Fitting is {fitting} (f toggles). Held: {names} (h toggles)"
}

fn filters(state: App) {
  fit = if state.entered.is_fitting { "Fit" } else { "   " }
  line([note("   Use  Target  Neighbor Goal    {fit}│  Exposures   S/N      Time  Main noise")])
  for filter in Filter.all {
    line([
      Run { text: "{filter.name} ", style: Style { bold: true } },
      cell(state, :wanted(filter), 5),
      cell(state, :target(filter), 8),
      cell(state, :neighbor(filter), 9),
      cell(state, :goal(filter), 7),
      working_goal(state.request, filter),
      note("│"),
      outcome(state.request, filter),
    ])
  }
}

// What becomes of the goal that's entered beside it. A held goal stays equal to that.
fn working_goal(planned: Request, filter: Filter) -> Run {
  is_held = planned.entered.band(filter).is_held
  is_fitted = planned.entered.is_fitting and planned.outcome(filter) is some(:exposures(_))
  goal = planned.working.band(filter).goal
  text = match (is_fitted, is_held) {
    (true, true) => "= {goal}"
    (true, false) => "→ {goal}"
    (false, true) => "held"
    (false, false) => ""
  }

  color: tui.Color = if planned.lowered().has(filter) { :yellow } else { :usual }
  Run { text: unicode.pad_end(text, 5), style: Style { color, bold: true } }
}

fn outcome(planned: Request, filter: Filter) -> Run {
  match planned.outcome(filter) {
    none => plain("")
    some(:exposures(taken)) => {
      budget = wording.budget(planned.working, filter, taken)
      exposures = unicode.pad_start(wording.exposures(taken), 11)
      ratio = wording.ratio(budget).pad_start(6)
      time = wording.clock(plan.duration(planned.working, taken)).pad_start(10)
      plain("{exposures}{ratio}{time}  {budget.dominant().title}")
    }
    some(:unreachable(obstacle)) => {
      cause = match obstacle {
        :too_bright => "overloads the detector"
        :flat_field => "beyond the flat field"
        :too_faint(_) => "too faint"
      }

      Run { text: "UNREACHABLE: {cause}", style: Style { color: :red, bold: true } }
    }
  }
}

// A field, with a space on each side.
fn cell(state: App, field: Field, width: Int) -> Run {
  is_selected = field == state.field
  is_unused = field.filter() is some(filter) and not state.entered.band(filter).is_wanted
  content = if is_selected and state.draft is some(typed) {
    "{typed}_"
  } else {
    value = field.value(state.entered)
    if value.is_empty() { "none" } else { value }
  }

  style = Style {
    color: if is_selected and state.is_refused { :red } else { :cyan },
    reverse: is_selected,
    dim: is_unused and not is_selected,
  }

  // Text that's too wide keeps its end, where the typing is.
  kept = unicode.truncate_start(content, width - 2)
  Run { text: " {unicode.pad_end(kept, width - 2)} ", style }
}

fn line(take pieces: List<Run>) { ui.styled_text(pieces, wraps: false) }
fn plain(text: Str) -> Run { Run { text } }
fn note(text: Str) -> Run { Run { text, style: muted } }
