// What a terminal sends for each key, for the tests that type.
import ./app
import ./fields { Field }

pub const up = "\x1b[A"
pub const down = "\x1b[B"
pub const right = "\x1b[C"
pub const left = "\x1b[D"
pub const home = "\x1b[H"
pub const back_tab = "\x1b[Z"
pub const delete = "\x1b[3~"
pub const escape = "\x1b"
pub const backspace = "\x7f"
pub const ctrl_a = "\x01"
pub const ctrl_c = "\x03"
pub const ctrl_h = "\x08"
pub const ctrl_j = "\x0a"
pub const ctrl_u = "\x15"
pub const ctrl_w = "\x17"

// Some terminals send their arrows this way.
pub const application_down = "\x1bOB"

pub fn pasted(text: Str) -> Text { "\x1b[200~{text}\x1b[201~" }

// The arrows that take the cursor from one field to another. They go by way of the first column,
// which every row has.
pub fn arrows(from: Field, to: Field) -> Text {
  (from_row, from_column) = position(from)
  (to_row, to_column) = position(to)
  rows = to_row - from_row
  vertical = if rows < 0 { up.repeat(-rows) } else { down.repeat(rows) }
  left.repeat(from_column) + vertical + right.repeat(to_column)
}

fn position(field: Field) -> (Int, Int) {
  row = app.layout.find_where(fields => fields.has(field)) else panic("every field is in a row")
  (row, app.layout[row].find(field) else panic("the field is in that row"))
}
