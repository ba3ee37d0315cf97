// What a terminal sends for each key, for run.stet and the tests in src.
pub const tab = "\t"
pub const enter = "\r"
pub const up = "\x1b[A"
pub const down = "\x1b[B"
pub const right = "\x1b[C"
pub const left = "\x1b[D"
pub const home = "\x1b[H"
pub const end = "\x1b[F"
pub const page_up = "\x1b[5~"
pub const page_down = "\x1b[6~"
pub const undo = "\x1a"
pub const escape = "\x1b"
pub const backspace = "\x7f"
pub const go_to = "\x07"
pub const quit = "\x11"
pub const put_back = "\x12"
pub const redo = "\x19"
pub const save = "\x13"
pub const clear_prompt = "\x15"

// Goes from the hex column to the list of fields.
pub const to_list = "\t\t"

pub fn paste(text: Str) -> Text { "\x1b[200~{text}\x1b[201~" }
