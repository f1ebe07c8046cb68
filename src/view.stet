// The whole screen: a page, and the lines below it.
import unicode
import extra/term_ui as ui
import extra/tui { Style }
import ./app { App }
import ./form_page
import ./handbook
import ./instrument
import ./keys
import ./report
import ./request { Request, Verdict }
import ./wording

const footer_rows = 3
const rows_needed = form_page.rows_needed + footer_rows

// This runs several times for each key, so the state changes only inside a handler.
pub fn show(edit state: App) {
  ui.intercept_keys(event => {
    keys.settle_step(edit state, event)
    false
  })

  ui.with_size((columns, rows) => show_at_size(edit state, columns, rows))
}

fn show_at_size(edit state: App, columns: Size, rows: Size) {
  has_room = columns >= form_page.columns_needed and rows >= rows_needed
  match state.page {
    :form if has_room => show_form(edit state, rows - footer_rows)
    :form => ask_for_room(state)
    :request => show_text("Request for the operator", report.text(state.request), columns)
    :tables => show_text(instrument.title, handbook.text(), columns)
  }

  ui.row(gap: 2, () => {
    if state.page is not :form or has_room {
      help = if state.page is :form { keys.help(state) } else { "Arrows scroll" }
      ui.label(help, style: Style { dim: true }, width: :fit)
    }

    ui.key_help()
  })

  if commands(edit state, has_room, (key, help) => ui.is_pressed(key, help: help)) { ui.quit() }
  ui.on_event(event => {
    typed = keys.mistaken_for_reply(event)
    press_each(edit state, typed, has_room)
    not typed.is_empty()
  })
}

// Offers each key to the same handlers, in the same order, as if it had arrived by itself.
fn press_each(edit state: App, typed: [tui.Event], has_room: Bool) {
  for event in typed {
    keys.settle_step(edit state, event)
    if state.page is :form and has_room and keys.edit_form(edit state, event) { continue }
    if commands(edit state, has_room, (key, _) => event == :key(key, :plain)) { return ui.quit() }
  }
}

// `is_pressed` is given each key that's a command just now, with its help. Returns true to quit.
fn commands(edit state: App, has_room: Bool, is_pressed: fn(tui.Key, Str) -> Bool) -> Bool {
  if state.page is :form and keys.takes_letters(state) { return false }
  shows_goals = state.page is :request or (state.page is :form and has_room)
  if shows_goals and is_pressed(:char('f'), "fit") { state.toggle_fitting() }
  if state.page is not :form and is_pressed(:escape, "form") { state.page = :form }
  if state.page is not :request and is_pressed(:char('r'), "request") { state.page = :request }
  if state.page is not :tables and is_pressed(:char('t'), "tables") { state.page = :tables }
  is_pressed(:char('q'), "print and quit")
}

// The margins give way to a line that needs their room, as a filter's row with large figures does.
fn show_text(title: Str, text: Str, columns: Size) {
  room = columns - 5  // inside the borders, the margins and the scroll bar
  margin = if text.lines().all(line => unicode.display_width(line) <= room) { 1 } else { 0 }
  ui.panel(
    title,
    height: :fill,
    padding: (margin, 0),
    () => ui.scroll(title, () => ui.text(text.trim_end())),
  )
}

// The keys are taken here, so that they can edit only a form that's in sight.
fn show_form(edit state: App, rows: Int) {
  ui.intercept_keys(event => keys.edit_form(edit state, event))
  ui.column(height: :fill, () => form_page.show(state, rows))
  verdict(state.request)
  hint(state)
}

fn ask_for_room(state: App) {
  ui.text("Make the terminal at least {form_page.columns_needed} by {rows_needed}.")
  ui.spacer()
  verdict(state.request)
}

fn verdict(planned: Request) {
  ui.label(wording.verdict(planned), style: Style {
    color: color_of(planned.verdict()),
    bold: true,
  })
}

table color_of(outcome: Verdict) -> tui.Color {
  :fits                           => :green
  :empty or :too_long or :reduced => :yellow
  :incomplete                     => :red
}

fn hint(state: App) {
  if state.is_refused {
    ui.label("Refused. {state.field.hint()}", style: Style { color: :red, bold: true })
  } else {
    ui.label(state.field.hint())
  }
}
