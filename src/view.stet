// What the screen shows, and what each key does.
import extra/term_ui as ui
import ./handbook
import ./instrument

pub fn show() {
  ui.panel(instrument.title, height: :fill, padding: (1, 0), () => ui.text(handbook.text()))
  if ui.is_pressed(:char('q'), help: "quit") { ui.quit() }
  ui.key_help()
}
