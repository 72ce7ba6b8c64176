// What a terminal sends for each key that the tests press.
import ./samples { BuiltIn }

pub const up = "\x1b[A"
pub const down = "\x1b[B"
pub const left = "\x1b[D"
pub const home = "\x1b[H"
pub const end = "\x1b[F"
pub const page_up = "\x1b[5~"
pub const page_down = "\x1b[6~"
pub const escape = "\x1b"
pub const backspace = "\x7f"
pub const undo = "\x1f"
pub const file_it = "\x13"

pub fn pasted(text: Str) -> Text { "\x1b[200~{text}\x1b[201~" }

// Returns the keys that open a story, from the top of the list.
pub fn open(which: BuiltIn) -> Text { "{down.repeat(Int(which))}\r" }
