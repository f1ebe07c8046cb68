// The whole screen: a page, and the lines below it.
import extra/term_ui as ui
import extra/tui { Style }
import ./app { App }
import ./form_page
import ./keys

// This runs several times for each key, so the state changes only inside a handler.
pub fn show(edit state: App) {
  ui.intercept_keys(event => keys.edit_form(edit state, event))
  ui.column(height: :fill, () => form_page.show(state))
  hint(state)
  ui.row(gap: 2, () => {
    ui.label(keys.help(state), style: Style { dim: true }, width: :fit)
    ui.key_help()
  })

  if not keys.takes_letters(state) and ui.is_pressed(:char('q'), help: "quit") { ui.quit() }
}

fn hint(state: App) {
  if state.is_refused {
    ui.label("Refused. {state.field.hint()}", style: Style { color: :red, bold: true })
  } else {
    ui.label(state.field.hint())
  }
}
