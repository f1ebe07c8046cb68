// The whole screen: a page, and the lines below it.
import unicode
import extra/term_ui as ui
import extra/tui { Style }
import ./app { App }
import ./form_page
import ./handbook
import ./instrument
import ./keys { Command }
import ./report
import ./request { Request, Verdict }
import ./wording

const footer_rows = 3
const rows_needed = form_page.rows_needed + footer_rows

// This runs several times for each key, so the state changes only inside a handler.
pub fn show(edit state: App) {
  ui.with_size((columns, rows) => show_at_size(edit state, columns, rows))
}

fn show_at_size(edit state: App, columns: Size, rows: Size) {
  has_room = columns >= form_page.columns_needed and rows >= rows_needed
  take_keys(edit state, has_room)
  match state.page {
    :form if has_room => show_form(state, rows - footer_rows)
    :form => ask_for_room(state)
    :request => show_text("Request for the operator", report.text(state.request), columns)
    :tables => show_text(instrument.title, handbook.text(), columns)
  }

  show_keys(state, has_room)
}

// What the library mistakes for a terminal's reply isn't a key to it, and reaches only `on_event`.
fn take_keys(edit state: App, has_room: Bool) {
  ui.intercept_keys(event => press_each(edit state, [event], has_room))
  ui.on_event(event => press_each(edit state, keys.mistaken_for_reply(event), has_room))
}

// Returns whether any of the keys was taken.
fn press_each(edit state: App, typed: [tui.Event], has_room: Bool) -> Bool {
  var is_taken = false
  for event in typed {
    response = keys.press(edit state, event, has_room)
    if response is not :ignored { is_taken = true }
    if response is :quit {
      ui.quit()
      break
    }
  }

  is_taken
}

fn show_keys(state: App, has_room: Bool) {
  ui.row(gap: 2, () => {
    if state.page is not :form or has_room {
      help = if state.page is :form { keys.help(state) } else { "Arrows scroll" }
      ui.label(help, style: Style { dim: true }, width: :fit)
    }

    ui.key_help()
  })

  // This only puts each command in `key_help`, since `take_keys` has already taken its key.
  for command in Command.all {
    if command.is_available(state, has_room) { _ = ui.is_pressed(command.key, help: command.help) }
  }
}

// The margins give way to a line that needs their room, as a filter's row with large figures does.
fn show_text(title: Str, text: Str, columns: Size) {
  room = columns - 5  // inside the borders, the margins and the scroll bar
  margin = if text.lines().all(line => unicode.display_width(line) <= room) { 1 } else { 0 }
  ui.panel(
    title,
    height: :fill,
    padding: (margin, 0),
    () => ui.scroll(title, () => ui.text(text.trim_end())),
  )
}

fn show_form(state: App, rows: Int) {
  ui.column(height: :fill, () => form_page.show(state, rows))
  verdict(state.request)
  hint(state)
}

fn ask_for_room(state: App) {
  ui.text("Make the terminal at least {form_page.columns_needed} by {rows_needed}.")
  ui.spacer()
  verdict(state.request)
}

fn verdict(planned: Request) {
  ui.label(wording.verdict(planned), style: Style {
    color: color_of(planned.verdict()),
    bold: true,
  })
}

table color_of(outcome: Verdict) -> tui.Color {
  :fits                           => :green
  :empty or :too_long or :reduced => :yellow
  :incomplete                     => :red
}

fn hint(state: App) {
  if state.is_refused {
    ui.label("Refused. {state.field.hint()}", style: Style { color: :red, bold: true })
  } else {
    ui.label(state.field.hint())
  }
}
