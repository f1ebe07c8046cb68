// Typing into a field: what's entered, what's refused, and how a sign is told from a step.
import unicode
import ./fields { Field }
import ./form { Form }
import ./keyboard {
  backspace, ctrl_a, ctrl_h, ctrl_j, ctrl_u, ctrl_w, delete, down, escape, home, left, pasted,
  right, up,
}
import ./samples { Sample }
import ./screen { Screen, after, opening }

test "typing replaces a value once it's accepted" {
  expect opening().selection() == "23.50"
  expect after("21.2").selection() == "21.2_" and after("21.2").state.entered == Form {}
  expect after("21.2{each("\r", "\t", down)}").state.entered.band(:r).target == 21.2
  expect after("21.2{escape}").selection() == "23.50"
}

test "a value that's refused stays to be corrected, and the range is shown" {
  screen = after("99{each("\r", "\t", up)}")
  expect screen.selection() == "99_" and screen.state.entered == Form {}
  expect screen.shows("Refused. The target in r: 8 to 30 mag")
  expect not after("99\r{backspace}\r").shows("Refused")
}

test "a goal may have zeros after its point, but no fraction" {
  expect opening().set(:goal(:r), "25.0").selection() == "25"

  screen = opening().set(:goal(:r), "25.5")
  expect screen.shows("Refused") and screen.state.entered == Form {}
}

test "a point may begin a number, and Space begins none" {
  screen = opening().set(:awarded, ".5")
  expect screen.selection() == "0.50" and screen.shows("TOO LONG")
  expect after(" q").has_quit and after(" q").printed() == opening().printed()
}

test "a number that begins with something else is refused, and never loses that character" {
  (field, typed, value) = each(
    (Field.seeing_from, ",5", "0.70"),
    (:awarded, "l.5", "3.00"),
    (:awarded, "\u{ff11}.5", "3.00"),
    (:neighbor(:r), "\u{2212}1.4", "15.20"),
    (:neighbor(:r), "-,5", "15.20"),
  )

  screen = opening().set(field, typed)
  expect screen.shows("Refused") and screen.selection() == "{typed}_"
  expect screen.state.entered == Form {} and screen.then(escape).selection() == value
}

test "Enter and Backspace edit the value that's there" {
  expect after("\r").selection() == "23.50_"
  expect after("{backspace}7\r").selection() == "23.57"
}

test "Enter steps a choice" {
  screen = opening().go_to(:pattern).then("\r")
  expect screen.selection() == "dice"
  expect screen.shows_all(["25 × 82 s", "35 × 39 s", "25 × 39 s", "FITS: takes 2:30:45"])
}

test "Ctrl-U, Ctrl-W and Ctrl-J are ignored while typing" {
  expect after("2{each(ctrl_u, ctrl_w, ctrl_j)}1").selection() == "21_"
}

test "Backspace works on a terminal that sends it as Ctrl-H" {
  awarded = opening().set(:awarded, "2{ctrl_h}1")
  expect awarded.selection() == "1.00"
  expect awarded.shows("TOO LONG: takes 2:29:33 of the 1:00:00 awarded, which is 1:29:33 over.")
  expect opening().set(:goal(:r), "25{ctrl_h}0").state.entered == Form {}
  expect opening().set(:name, "abc{ctrl_h}d").selection() == "abd"
}

test "Delete removes a neighbor, but not a target" {
  removed = opening().go_to(:neighbor(:r)).then(delete)
  expect removed.state.entered.band(:r).neighbor is none and removed.selection() == "none"
  expect after(delete).shows("Refused") and after(delete).state.entered == Form {}
}

test "a blank that's pasted removes a neighbor" {
  screen = opening().set(:neighbor(:r), pasted("  "))
  expect screen.selection() == "none" and screen.shows("4 × 317 s")
}

test "Delete in the middle of an edit only empties what's being typed" {
  emptied = opening().go_to(:neighbor(:r)).then("\r{delete}")
  expect emptied.selection() == "_" and emptied.shows("36 × 38 s")
  expect emptied.then(escape).selection() == "15.20" and emptied.then(escape).shows("36 × 38 s")
  expect emptied.then("14\r").selection() == "14.00"
  expect emptied.then("\r").selection() == "none"
  expect not after("99\r{delete}").shows("Refused")

  named = opening().set(:name, "M31")
  expect named.then("x{delete}{escape}").selection() == "M31"
  expect named.then(delete).selection() == "none"
}

// What might be pressed in the middle of typing.
table Stroke | keys: Text {
  one        | "1"
  five       | "5"
  point      | "."
  letter     | "f"
  paste      | pasted("2")
  erase      | backspace
  erase_too  | ctrl_h
  empty      | delete
}

fn Stroke.applied_to(self, text: Str) -> Text {
  match self {
    :one | :five | :point | :letter => text + @keys
    :paste => text + "2"
    :erase | :erase_too => text.first_bytes(max(text.size - 1, 0))
    :empty => ""
  }
}

type Strokes = List<Stroke> where it.size <= 8

test "what's typed and corrected changes nothing until it's accepted, and is then what's entered" (
  field: Field,
  keeps_value: Bool,
  strokes: Strokes,
) {
  if field.kind() is :choice { return }
  start = opening(Form { name: "M31" }).go_to(field)
  var screen = start.then(if keeps_value { "\r" } else { "2" })
  var meant = if keeps_value { field.value(start.state.entered) } else { "2" }
  for stroke in strokes {
    screen = screen.then(stroke.keys)
    meant = stroke.applied_to(meant)
    expect screen.state.draft == meant and screen.state.request == start.state.request
  }

  expect screen.then(escape).state == start.state

  var expected = start.state.entered
  field.enter(edit expected, meant) catch _ { expect screen.then("\r").shows("Refused") }
  expect screen.then("\r").state.entered == expected
}

test "no key but Enter, Tab or an arrow changes the form while something is being typed" {
  field = each(Field.name, :awarded, :neighbor(:r))
  start = opening(Form { name: "M31" }).go_to(field)
  typing = start.then("2")
  characters = List.filled_by(128, byte => "{Char(u8(byte))}")
  editing_and_function_keys = List.filled_by(24, code => "\x1b[{code + 1}~")
  for key in characters + editing_and_function_keys {
    if key == "\r" or key == "\t" { continue }
    screen = typing.then(key)
    expect screen.state.entered == start.state.entered and screen.then(escape).state == start.state
  }
}

test "single keys step numbers and choices" {
  expect after("++-").selection() == "23.60" and after("=").selection() == "23.60"
  expect not opening().go_to(:wanted(:r)).then(" ").state.entered.band(:r).is_wanted
  expect opening().go_to(:wanted(:r)).then("5").state.draft is none
}

test "a negative number is refused, and the step that its sign took is undone" {
  (field, before, typed, value): (Field, Str, Str, Str) = each(
    (:neighbor(:r), "", "-1.46", "15.20"),
    (:neighbor(:r), "", "-.5", "15.20"),
    (:neighbor(:r), delete, "-1.46", "none"),
    (:cloud, "", "-0.5", "0.00"),
  )

  start = opening().go_to(field).then(before)
  screen = start.then("{typed}\r")
  expect screen.shows("Refused") and screen.selection() == "{typed}_"
  expect screen.then(escape).selection() == value
  expect start.then(typed + escape).selection() == value
}

test "a plus that begins a number is its sign too" {
  expect opening().set(:neighbor(:r), "+14").selection() == "14.00"
  expect opening().go_to(:neighbor(:r)).then("+99\r{escape}").selection() == "15.20"
}

test "a number that's pasted after a minus is negative" {
  expect opening().go_to(:neighbor(:r)).then("-{pasted("1.46")}").selection() == "-1.46_"
}

test "a minus still steps, and only the last is taken for a sign" {
  start = opening().go_to(:neighbor(:r))
  expect start.then("--").selection() == "15.00"
  expect start.then("-{right}{left}14\r").selection() == "14.00"
  expect start.then("--1").selection() == "-1_"
  expect start.then("--1{escape}").selection() == "15.10"
}

test "a minus is a step for good once a key that begins no number follows it" {
  between = each("\u{200e}", " ", "f", "h", "=- ", home, ctrl_a, escape, "r{escape}", "t{escape}")
  screen = opening().go_to(:neighbor(:r)).then("-").then(between).then("14")
  expect screen.selection() == "14_" and screen.then(escape).selection() == "15.10"
}

test "a minus is a step for good after a visit to another page, even from a hidden form" {
  away = opening().go_to(:neighbor(:r)).then("-").resized((79, 24)).then("r").resized((80, 24))
  expect away.then("{escape}14").selection() == "14_"
}

test "a sign never follows the cursor to another field" {
  screen = after("+").go_to(:target(:i)).then("21")
  expect screen.selection() == "21_" and screen.state.entered.band(:r).target == 23.6

  // That's so even if no key moved the cursor.
  var state = after("+").state
  state.move(:down)
  state.type_text("21")
  expect state.draft == "21" and state.entered.band(:r).target == 23.6
}

test "a minus on a choice is only a step" {
  screen = opening().go_to(:wanted(:r)).then("-1")
  expect screen.selection() == "no" and screen.state.draft is none
}

test "undoing a sign's step undoes its fit" {
  expect after("f-").state.request != after("f").state.request
  expect after("f-1{escape}").state == after("f").state
}

table Sign | text: Str {
  unsigned | ""
  minus    | "-"
  plus     | "+"
}

type Numeral = Int where 0 <= it <= 120

// The keys that do something else on a number field.
const steps_and_commands = " +-=fhqrt"

fn expect_entered_as_typed(start: Screen, typed: Str) {
  expect start.then(typed + escape).state == start.state

  // A paste arrives whole, so no part of it can be mistaken for a command.
  entered = start.then("{typed}\r")
  expect entered.state == start.then("{pasted(typed)}\r").state
  if entered.shows("Refused") {
    expect entered.state.entered == start.state.entered
      and entered.then(escape).state == start.state
  } else {
    expect start.state.field.value(entered.state.entered).to_float()
      == unicode.trim(typed).to_float()
  }
}

test "a number that's typed is entered as typed, or leaves everything as it was" (
  sample: Sample,
  field: Field,
  sign: Sign,
  whole: Numeral?,
  fraction: Numeral?,
) {
  if field.kind() is not :number or (whole is none and fraction is none) { return }
  typed =
    sign.text + (whole.map(part => "{part}") else "") + (fraction.map(part => ".{part}") else "")
  expect_entered_as_typed(opening(sample.form()).go_to(field), typed)
}

test "a number that begins with any printable character is entered as typed, or refused" (
  field: Field,
  sign: Sign,
  first: Char,
  rest: Numeral,
) {
  if field.kind() is not :number or first.is_unsafe_to_print() { return }
  if steps_and_commands.contains("{first}") { return }
  expect_entered_as_typed(opening().go_to(field), "{sign.text}{first}{rest}")
}

test "every character on the keyboard begins a number, unless it's a step or a command" {
  for sign in Sign.all {
    start = opening().go_to(:neighbor(:r)).then(sign.text)
    for byte in u8(' ')..=u8('~') {
      key = "{Char(byte)}"
      state = start.then(key).state
      if steps_and_commands.contains(key) {
        expect state.draft is none
      } else {
        expect state.draft == sign.text + key and state.entered == Form {}
      }
    }
  }
}

test "a paste can't put control characters in the name" {
  expect opening().go_to(:name).then(pasted("M31\x07\nhalo") + "\r").state.entered.name
    == "M31  halo"
}

test "a long name shows its end" {
  expect opening().go_to(:name).then("星".repeat(40) + "end").selection()
    == "…{"星".repeat(10)}end_"
}

test "a long paste of characters that have no width doesn't freeze the form" {
  invisible = "\u{200b}".repeat(100_000)
  expect opening().go_to(:name).then(pasted("{"x".repeat(30)}{invisible}end")).shows("end_")
}
