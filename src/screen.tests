// Runs the view with no terminal, for the tests that press keys and read the screen.
import extra/term_ui as ui
import extra/tui
import ./app { App }
import ./fields { Field }
import ./form { Form }
import ./instrument { Filter }
import ./keyboard
import ./keys
import ./report
import ./view

pub data Screen { state: App, size: (Int, Int), frame: tui.Frame, has_quit: Bool }

const standard_size = (80, 24)

pub fn opening(entered: Form = Form {}, size: (Int, Int) = standard_size) -> Screen {
  press(App.new(entered), "", size)
}

// The keys are pressed on the opening screen, where the cursor is on the target's magnitude in r.
pub fn after(typed: Str, entered: Form = Form {}, size: (Int, Int) = standard_size) -> Screen {
  press(App.new(entered), typed, size)
}

// A page that was scrolled starts from its top again.
pub fn Screen.then(self, typed: Str) -> Screen { press(@state, typed, @size) }

pub fn Screen.resized(self, size: (Int, Int)) -> Screen { press(@state, "", size) }

// The arrows accept anything that's being typed.
pub fn Screen.go_to(self, field: Field) -> Screen {
  arrived = @then(keyboard.arrows(@state.field, field))
  expect arrived.state.field == field
  arrived
}

pub fn Screen.set(self, field: Field, value: Str) -> Screen { @go_to(field).then("{value}\r") }
pub fn Screen.hold(self, filter: Filter) -> Screen { @go_to(:goal(filter)).then("h") }

fn press(take before: App, typed: Str, size: (Int, Int)) -> Screen {
  var state = before, session = ui.Session.new(size)
  session.send_keys(typed, uses_alt: keys.uses_alt)
  frame = session.render((edit provider) => with ui.View = edit provider { view.show(edit state) })
  Screen { state, size, frame, has_quit: session.has_quit() }
}

pub fn Screen.shows(self, text: Str) -> Bool { @frame.text().contains(text) }
pub fn Screen.shows_all(self, texts: [Str]) -> Bool { texts.all(text => @shows(text)) }

// Whether a line has just these words, in this order, between its borders.
pub fn Screen.has_line(self, text: Str) -> Bool {
  @frame.text().replace("│", " ").lines().any(line => line.words().list() == text.words().list())
}

pub fn Screen.color_of(self, text: Str) -> tui.Color? {
  @frame.runs().flat_map(row => row).first_where(run => run.text.contains(text))?.style.color
}

pub fn Screen.selection(self) -> Text { ui.highlighted_text(@frame).trim() }

// The working goals that the rows show, from the top.
pub fn Screen.working_goals(self) -> List<Int> {
  @frame.text().replace("│", " ").lines().filter_map(line => match line.words().list() {
    [_, "yes", _, _, _, "→" | "=", goal, ..] => goal.to_int()
    else => none
  })
}

// The request that q would print.
pub fn Screen.printed(self) -> Text { report.text(@state.request) }
