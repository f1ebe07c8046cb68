// A Session runs the view with no terminal.
import ./form { Form }

const up = "\x1b[A"
const down = "\x1b[B"
const right = "\x1b[C"
const left = "\x1b[D"
const back_tab = "\x1b[Z"
const delete = "\x1b[3~"
const escape = "\x1b"
const backspace = "\x7f"

// The cursor starts on the target's magnitude in r.
const to_name: Text = up.repeat(6) + left

data Screen { state: App, frame: tui.Frame, has_quit: Bool }

fn after(typed: Str, size: (Int, Int) = (80, 24), asked: Form = Form {}) -> Screen {
  var state = App.new(asked), session = ui.Session.new(size)
  session.send_keys(typed, uses_alt: false)
  frame = session.render((edit provider) => with ui.View = edit provider { show(edit state) })
  Screen { state, frame, has_quit: session.has_quit() }
}

fn Screen.shows(self, text: Str) -> Bool { @frame.text().contains(text) }
fn Screen.selection(self) -> Text { ui.highlighted_text(@frame).trim() }

test "typing replaces a value once it's accepted" {
  expect after("").selection() == "23.50"
  expect after("21.2").selection() == "21.2_" and after("21.2").state.form == Form {}
  expect after("21.2{each("\r", "\t", down)}").state.form.band(:r).target == 21.2
  expect after("21.2{escape}").selection() == "23.50"
}

test "Enter and Backspace edit the value that's there" {
  expect after("\r").selection() == "23.50_"
  expect after("{backspace}7\r").selection() == "23.57"
}

test "a value that's refused stays to be corrected, and the range is shown" {
  screen = after("99{each("\r", "\t", up)}")
  expect screen.selection() == "99_" and screen.state.form == Form {}
  expect screen.shows("Refused. The target in r: 8 to 30 mag")
  expect not after("99\r{backspace}\r").shows("Refused")
}

test "Delete removes a neighbor, but not a target" {
  expect after(right + delete).state.form.band(:r).neighbor is none
  expect after(right + delete).selection() == "none"
  expect after(delete).shows("Refused") and after(delete).state.form == Form {}
}

test "single keys step numbers and choices" {
  expect after("++-").selection() == "23.60"
  expect not after("{left} ").state.form.band(:r).is_wanted
  expect after("{left}5").state.draft is none
}

test "letters in a name aren't commands" {
  screen = after("{to_name}quasar Ω-1\r")
  expect screen.state.form.name == "quasar Ω-1" and not screen.has_quit
  expect after("q").has_quit
}

test "a paste can't put control characters in the name" {
  expect after("{to_name}\x1b[200~M31\x07\nhalo\x1b[201~\r").state.form.name == "M31  halo"
}

test "a long name shows its end" {
  expect after(to_name + "星".repeat(40) + "end").selection() == "…{"星".repeat(10)}end_"
}

test "the arrows stop at the edges, and Tab goes around" {
  expect after(up.repeat(20) + left.repeat(9)).state.field == :name
  expect after(down.repeat(20) + right.repeat(9)).state.field == :goal(:z)
  expect after(to_name + back_tab).state.field == :goal(:z)
}

test "Tab reaches every field, and each has its value and its whole hint on the screen" {
  for presses, field in app.layout.flat_map(row => row) {
    screen = after(to_name + "\t".repeat(presses) + delete)
    expect screen.state.field == field and screen.shows(field.hint())
    expect screen.selection().contains(field.value(screen.state.form))
  }
}
