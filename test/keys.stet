// What a terminal sends for each key that doesn't type a letter or a digit.

pub const enter = "\r"
pub const esc = "\x1b"
pub const space = " "
pub const tab = "\t"
pub const up = "\x1b[A"
pub const down = "\x1b[B"
pub const right = "\x1b[C"
pub const left = "\x1b[D"
pub const home = "\x1b[H"
pub const end = "\x1b[F"
pub const page_up = "\x1b[5~"
pub const page_down = "\x1b[6~"
pub const ctrl_c = "\x03"
