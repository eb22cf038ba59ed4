// What a terminal sends for each key. Tests write Enter as "\r" and Tab as "\t", and name the rest.
import ./keys { Shortcut }

pub fn ctrl(letter: u8) -> Text { "{Char(letter & 0x1f)}" }

pub fn key_of(shortcut: Shortcut) -> Text { ctrl(u8(Int(shortcut.letter))) }

// Text that comes from another program.
pub fn pasted(text: Str) -> Text { "\x1b[200~{text}\x1b[201~" }

pub const escape = "\x1b"
pub const backspace = "\x7f"
pub const delete = "\x1b[3~"
pub const f1 = "\x1bOP"

pub const up = "\x1b[A"
pub const down = "\x1b[B"
pub const right = "\x1b[C"
pub const left = "\x1b[D"
pub const home = "\x1b[H"
pub const end = "\x1b[F"
pub const page_up = "\x1b[5~"
pub const page_down = "\x1b[6~"

pub const shift_up = "\x1b[1;2A"
pub const shift_left = "\x1b[1;2D"
pub const shift_end = "\x1b[1;2F"

pub const ctrl_right = "\x1b[1;5C"
pub const ctrl_left = "\x1b[1;5D"
pub const ctrl_home = "\x1b[1;5H"
pub const ctrl_end = "\x1b[1;5F"
pub const ctrl_delete = "\x1b[3;5~"

pub const alt_down = "\x1b[1;3B"
pub const alt_backspace = "\x1b\x7f"
