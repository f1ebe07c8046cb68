// Draws where one filter's noise comes from, or why its goal can't be reached.
import extra/term_ui as ui
import extra/tui { Run, Style }
import ./advice
import ./clearance
import ./form { Form }
import ./instrument { Filter }
import ./noise { Budget, Exposures, Source }
import ./plan { Obstacle }
import ./request { Request }
import ./wording

// One row for each source, and the border.
pub const height = 7

const bar_width = 20

pub fn show(planned: Request, watched: Filter?) {
  filter = watched else return panel("Noise", () => ui.text("No filter is chosen."))
  title = "Noise in {filter.name}, by share of the variance"
  working = planned.working
  match planned.outcome(filter) {
    none => {
      notice = "Filter {filter.name} isn't in the request. Set Use to yes to plan it."
      panel(title, () => ui.text(notice))
    }
    some(:exposures(taken)) =>
      panel(title + condition(working, filter), () => breakdown(working, filter, taken))
    some(:unreachable(obstacle)) => panel(title, () => explanation(working, filter, obstacle))
  }
}

fn panel(title: Str, contents: fn()) {
  ui.panel(title, height: :fixed(height), padding: (1, 0), contents)
}

// The clear distance goes in the title, since a screen of 24 rows has no other room for it.
fn condition(working: Form, filter: Filter) -> Text {
  distance = clearance.distance(working, filter) else return ""
  ". Neighbor must be ≥ {distance} arcsec away"
}

fn breakdown(working: Form, filter: Filter, taken: Exposures) {
  budget = wording.budget(working, filter, taken)

  // At 80 columns, the warning needs one column of the gap.
  ui.row(gap: if plan.may_be_uneven(taken) { 2 } else { 3 }, () => {
    ui.column(() => {
      for source in Source.all { bar(budget, source) }
    })

    ui.column(() => {
      ui.label("Signal      {budget.signal().to_fixed(0)} e-")
      ui.label("Noise       {budget.noise().to_fixed(0)} e-")
      ui.label("Peak pixel  {wording.peak(working, filter, taken)} of the limit")
      safe_length(working, filter, taken)
      ui.label("Pattern     {wording.cycles(working, taken)}")
    })
  })
}

// The warning goes beside the limit that causes it.
fn safe_length(working: Form, filter: Filter, taken: Exposures) {
  limit = "Safe up to  {plan.longest_allowed(working, filter)} s"
  if plan.may_be_uneven(taken) {
    ui.label("{limit}: may be unevenly lit", style: Style { color: :yellow, bold: true })
  } else {
    ui.label(limit)
  }
}

fn bar(budget: Budget, source: Source) {
  share = budget.share(source)
  filled = (share * F64(bar_width)).round().to_int(0, bar_width) else panic("a share is at most 1")
  style = if source == budget.dominant() { Style { color: :yellow, bold: true } } else { Style {} }
  pieces: List<Run> = [
    Run { text: source.title.pad_end(13) + "█".repeat(filled), style },
    Run { text: "·".repeat(bar_width - filled), style: Style { dim: true } },
    Run { text: "{(share * 100.0).to_fixed(0)}%".pad_start(5), style },
  ]
  ui.styled_text(pieces, wraps: false)
}

fn explanation(working: Form, filter: Filter, obstacle: Obstacle) {
  headline = "S/N {working.band(filter).goal} can't be reached in {filter.name}."
  ui.label(headline, style: Style { color: :red, bold: true })
  ui.text(wording.reason(working, filter, obstacle))
  if obstacle is :too_faint(most) {
    ui.text("The main noise would be {wording.budget(working, filter, most).dominant().title}.")
  }

  ui.text(advice.text(working, filter, obstacle))
}
