// What a terminal sends for the keys that aren't letters.
pub const escape = "\x1b"
pub const backspace = "\x7f"
pub const delete = "\x1b[3~"
pub const back_tab = "\x1b[Z"
pub const up = "\x1b[A"
pub const down = "\x1b[B"
pub const right = "\x1b[C"
pub const left = "\x1b[D"
pub const home = "\x1b[H"
pub const end = "\x1b[F"
pub const page_up = "\x1b[5~"

pub fn pasted(letters: Str) -> Text { "\x1b[200~{letters}\x1b[201~" }
