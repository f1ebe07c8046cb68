// Moving the cursor, and which keys are commands where. Typing is in typing.tests.
import ./fields { Field }
import ./form { Form }
import ./keyboard { back_tab, backspace, ctrl_h, delete, down, escape, left, right, up }
import ./report
import ./request { Request }
import ./screen { after, opening }

test "each arrow moves to the field that's beside the cursor on the screen" {
  (from, arrow, to): (Field, Str, Field) = each(
    (:target(:r), up, :target(:g)),
    (:target(:r), down, :target(:i)),
    (:target(:r), left, :wanted(:r)),
    (:target(:r), right, :neighbor(:r)),
    (:neighbor(:r), right, :goal(:r)),
    (:goal(:u), up, :cloud),
    (:cloud, up, :moon),
    (:cloud, down, :target(:u)),
    (:moon, up, :airmass_from),
    (:airmass_from, left, :awarded),
    (:awarded, up, :name),
    (:awarded, down, :pattern),
  )

  expect opening().go_to(from).then(arrow).state.field == to
}

test "the arrows stop at the edges, and Tab goes around" {
  expect after(up.repeat(20) + left.repeat(9)).state.field == :name
  expect after(down.repeat(20) + right.repeat(9)).state.field == :goal(:z)
  expect opening().go_to(:name).then(back_tab).state.field == :goal(:z)
}

test "Tab reaches every field, and each has its value and its whole hint on the screen" {
  for presses, field in app.layout.flat_map(row => row) {
    screen = opening().go_to(:name).then("\t".repeat(presses) + delete)
    expect screen.state.field == field and screen.shows(field.hint())
    expect screen.selection().contains(field.value(screen.state.entered))
  }
}

test "the bottom line lists just the commands that work" {
  expect after("r").has_line("Arrows scroll f fit escape form t tables q print and quit")
  expect after("t").has_line("Arrows scroll escape form r request q print and quit")
  expect after("2").has_line("Enter accept Esc cancel Tab or arrows accept and move")
  expect opening(size: (79, 24)).has_line("r request t tables q print and quit")
}

test "letters in a name aren't commands" {
  screen = opening().set(:name, "quasar Ω-1")
  expect screen.state.entered.name == "quasar Ω-1" and not screen.has_quit
  expect after("q").has_quit
}

test "f and h are letters while a number is being typed" {
  expect after("2fh").selection() == "2fh_" and after("2fh").state.entered == Form {}
}

test "f and h are letters in the name, and a hold matters only in a row and while fitting" {
  expect opening().set(:name, "fh").state.entered == Form { name: "fh" }

  at_moon = opening().go_to(:moon)
  expect at_moon.then("h").state == at_moon.state
  expect after("h").printed() == opening().printed()
}

test "f works on the form and the request's page, where its effect can be seen" {
  expect after("f").shows("Fitting is on") and after("ff").state == opening().state
  expect after("rf").shows("The goals were fitted") and not after("frf").shows("fitted")
  expect after("tf").state.entered == Form {}
    and after("f", size: (79, 24)).state.entered == Form {}
  expect after("rf", size: (79, 16)).shows("The goals were fitted")
}

test "h holds the goal from anywhere in a filter's row, and only there" {
  for field in app.layout.flat_map(row => row) {
    screen = opening().go_to(field).then("h")
    var expected = Form {}
    if field.filter() is some(filter) { expected.bands[Int(filter)].is_held = true }
    expect screen.state.entered == expected and screen.then("h").state.entered == Form {}
  }

  expect after(each("rh", "th")).state.entered == Form {}
}

test "other pages don't edit the form, and Esc goes back to it" {
  expect after("r12\r+t{delete}{down}{escape}").frame.text() == opening().frame.text()
}

fn keys_for(choices: [u8]) -> Text {
  presses: List<Text> = [
    up,
    down,
    left,
    right,
    "\t",
    "\r",
    escape,
    backspace,
    delete,
    " ",
    "+",
    "-",
    ".",
    "1",
    "25",
    "r",
    "t",
    "f",
    "h",
    "é",
  ]
  choices.map(choice => presses[choice % presses.size]).join("")
}

test "any run of keys leaves a request that can be shown" (choices: List<u8>) {
  expect report.text(Request(after(keys_for(choices)).state.entered))
    .starts_with("EXPOSURE REQUEST")
}

test "after any run of keys, Ctrl-H does just what Backspace does" (choices: List<u8>) {
  screen = after(keys_for(choices))
  expect screen.then(ctrl_h).state == screen.then(backspace).state
}

test "keys change the form just when its fields are on the screen" (choices: [u8; 8]) {
  size = (each(79, 80), each(16, 17))
  if opening(size: size).shows("Neighbor") {
    expect after("+", size: size).state.entered != Form {}
  } else {
    state = after(keys_for(choices), size: size).state
    expect state.draft is none and state.field == App.new().field

    // The request's page is shown at any size, and f works there.
    var is_fitting = false
    for at, choice in choices {
      if keys_for([choice]) == "f"
          and after(keys_for(choices[..at]), size: size).state.page is :request {
        is_fitting = not is_fitting
      }
    }

    expect state.entered == Form { is_fitting }
  }
}
