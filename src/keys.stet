// What each key does.
import extra/tui { Event, Key }
import ./app { App }

// The form has no Alt keys, and a slow link can deliver Esc and the next key just as Alt is sent.
pub const uses_alt = false

// The bottom line lists the commands in this order. It leaves out `hold`, which is in a title.
pub table Command | key: Key   | help: Str {
  hold            | :char('h') | ""
  fit             | :char('f') | "fit"
  show_form       | :escape    | "form"
  show_request    | :char('r') | "request"
  show_tables     | :char('t') | "tables"
  quit            | :char('q') | "print and quit"
}

// An event that's ignored here may still scroll a page, or be one that the library handles.
pub type Response = taken | ignored | quit

// Every key and paste comes through here. `has_room` is whether the screen can hold the form.
pub fn press(edit state: App, event: Event, has_room: Bool) -> Response {
  settle_step(edit state, event)
  for command in Command.all {
    if event == :key(command.key, :plain) and command.is_available(state, has_room) {
      return command.run(edit state)
    }
  }

  if is_form_in_sight(state, has_room) and edit_form(edit state, event) { :taken } else { :ignored }
}

pub fn Command.is_available(self, state: App, has_room: Bool) -> Bool {
  if state.page is :form and takes_letters(state) { return false }
  match self {
    :hold => is_form_in_sight(state, has_room)
    :fit => is_form_in_sight(state, has_room) or state.page is :request
    :show_form => state.page is not :form
    :show_request => state.page is not :request
    :show_tables => state.page is not :tables
    :quit => true
  }
}

fn Command.run(self, edit state: App) -> Response {
  match self {
    :hold => state.toggle_hold()
    :fit => state.toggle_fitting()
    :show_form => state.page = :form
    :show_request => state.page = :request
    :show_tables => state.page = :tables
    :quit => return :quit
  }

  :taken
}

fn is_form_in_sight(state: App, has_room: Bool) -> Bool { state.page is :form and has_room }

// Whether letters are text just now, and not commands. A target may well be called "quasar".
fn takes_letters(state: App) -> Bool { state.draft is not none or state.field.kind() is :words }

// Returns false for a key that the form has no use for.
fn edit_form(edit state: App, event: Event) -> Bool {
  match event {
    :key(:up, :plain) => state.move(:up)
    :key(:down, :plain) => state.move(:down)
    :key(:left, :plain) => state.move(:left)
    :key(:right, :plain) => state.move(:right)
    :key(:tab, :plain) => state.move(:next)
    :key(:tab, :shift) => state.move(:previous)
    :key(:enter, :plain) => state.enter()
    :key(:escape, :plain) => state.cancel()
    // Some terminals send Backspace as Ctrl-H.
    :key(:backspace, :plain) | :key(:char('h'), :ctrl) => state.erase_last()
    :key(:delete, :plain) => state.clear()
    :key(:char(char), :plain) => return press_char(edit state, char)
    :paste(text) => state.type_text(text)
    else => return false
  }

  true
}

fn press_char(edit state: App, char: Char) -> Bool {
  match char {
    _ if takes_letters(state) => state.type_text("{char}")
    _ if begins_number(char) => state.type_text("{char}")
    '+' => state.nudge_by_sign(:up)
    '-' => state.nudge_by_sign(:down)
    '=' => state.nudge(:up)
    ' ' if state.field.kind() is :choice => state.nudge(:up)
    else => return false
  }

  true
}

// Only a character that begins a number makes a sign of the + or - before it, so this has to see
// every key first.
fn settle_step(edit state: App, event: Event) {
  first = match event {
    :key(:char(char), :plain) => char
    :paste(text) => text.chars.first()
    else => none
  }

  if not (first is some(char) and begins_number(char)) { state.keep_step() }
}

// Even a character that's in no number begins one, or else ",5" would be entered as 5.
fn begins_number(char: Char) -> Bool {
  is_step = char is ' ' | '+' | '-' | '='
  is_command = Command.all.any(command => command.key == :char(char))
  not (is_step or is_command or char.is_unsafe_to_print())
}

// The library takes Esc and a quick "P1", "]1" or "_G" for the start of a terminal's reply. Without
// a reply's ending, it was typed, and this returns its keys. For any other event there are none.
pub fn mistaken_for_reply(event: Event) -> List<Event> {
  :unknown(bytes) = event else return []
  begins_reply = ["\x1bP", "\x1b]", "\x1b_"].any(start => bytes.starts_with(start))
  if not begins_reply or bytes.ends_with("\x07") or bytes.ends_with("\x1b\\") { return [] }

  var parser = tui.InputParser.new(bytes.size), typed: List<Event> = [:key(:escape, :plain)]
  parser.push(bytes[1..])
  parser.flush()
  while parser.next_without_alt() is some(key) { typed.push(key) }
  typed
}

// The keys that edit the cursor's field, for the bottom line.
pub fn help(state: App) -> Str {
  if state.draft is not none {
    return "Enter accept  Esc cancel  Tab or arrows accept and move"
  }

  match state.field.kind() {
    :words => "Type a name  Enter edit  Delete clear  Arrows move"
    :number => "Arrows move  0-9 type  +/- adjust"
    :choice => "Arrows move  Space or +/- change"
  }
}
