fn after_entering(field: Field, text: Str) -> Text? {
  var form = Form {}
  field.enter(edit form, text) catch _ {
    expect form == Form {}
    return none
  }

  field.value(form)
}

fn after_nudging(field: Field, from: Str, direction: Direction) -> Text? {
  var form = Form {}
  field.enter(edit form, from)
  field.nudge(edit form, direction) catch _ { return none }
  field.value(form)
}

test "each number takes just the range that its hint gives" {
  ranges: List<(Field, Str, Str, Str, Str)> = [
    (:awarded, "-0.01", "0", "1000", "1000.01"),
    (each(Field.seeing_from, :seeing_to), "0.29", "0.3", "5", "5.01"),
    (each(Field.airmass_from, :airmass_to), "0.99", "1", "3", "3.01"),
    (:cloud, "-0.01", "0", "3", "3.01"),
    (:target(:g), "7.99", "8", "30", "30.01"),
    (:neighbor(:g), "-0.01", "0", "30", "30.01"),
    (:goal(:g), "0", "1", "1000", "1001"),
  ]
  for (field, below, low, high, above) in ranges {
    expect field.hint().contains("{low} to {high}")
    expect after_entering(field, low) is not none and after_entering(field, high) is not none
    expect after_entering(field, below) is none and after_entering(field, above) is none
  }
}

test "a number is never rounded or guessed at" {
  text = each("", ".", "23.456", "2 3", "nan", "99999999999999999999999")
  expect after_entering(:target(:r), text) is none and after_entering(:goal(:r), text) is none
}

test "zeros after the point never change a number, and a digit too many is always refused" (
  from: Form,
  field: Field,
  zeros: u8,
) {
  shown = field.value(from)
  if field.kind() is not :number or shown.is_empty() { return }
  padded = (if shown.contains(".") { shown } else { "{shown}." }) + "0".repeat(zeros)
  expect after_entering(field, padded) == shown
  expect after_entering(field, "{padded}1") is none
}

expect after_entering(:target(:r), " 21.5 ") == "21.50"
expect after_entering(:neighbor(:r), "") == ""

test "a field takes back what it shows, and changes no other" (
  from: Form,
  into: Form,
  field: Field,
  other: Field,
) {
  var form = into
  field.enter(edit form, field.value(from))
  expect field.value(form) == unicode.trim(field.value(from))
  if other != field { expect other.value(form) == other.value(into) }
}

test "a choice goes around, and a number stops at its ends" {
  expect after_nudging(:pattern, "box", :up) == "dice"
  expect after_nudging(:pattern, "grid", :up) == "stare"
  expect after_nudging(:moon, "dark", :down) == "bright"
  expect after_nudging(:wanted(:u), "no", :up) == "yes"
  expect after_nudging(:target(:u), "20", :down) == "19.90"
  expect after_nudging(:goal(:u), "20", :up) == "21"
  expect after_nudging(:awarded, "1", :up) == "1.25"
  expect after_nudging(:cloud, "0", :down) is none
  expect after_nudging(:neighbor(:u), "", :up) is none
}
