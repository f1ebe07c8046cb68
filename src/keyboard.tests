// What a terminal sends for each key, for the tests that type.

pub const up = "\x1b[A"
pub const down = "\x1b[B"
pub const right = "\x1b[C"
pub const left = "\x1b[D"
pub const home = "\x1b[H"
pub const back_tab = "\x1b[Z"
pub const delete = "\x1b[3~"
pub const escape = "\x1b"
pub const backspace = "\x7f"
pub const ctrl_a = "\x01"
pub const ctrl_c = "\x03"
pub const ctrl_h = "\x08"

// Some terminals send their arrows this way.
pub const application_down = "\x1bOB"

pub fn pasted(text: Str) -> Text { "\x1b[200~{text}\x1b[201~" }
