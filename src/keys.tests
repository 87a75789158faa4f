// What a terminal sends for each key that the tests press.
pub const backspace = "\x7f"
pub const ctrl_a = "\x01"
pub const ctrl_b = "\x02"
pub const ctrl_c = "\x03"
pub const ctrl_n = "\x0e"
pub const ctrl_q = "\x11"
pub const ctrl_u = "\x15"
pub const delete = "\x1b[3~"
pub const down = "\x1b[B"
pub const end = "\x1b[F"
pub const enter = "\r"
pub const escape = "\x1b"
pub const home = "\x1b[H"
pub const left = "\x1b[D"
pub const page_down = "\x1b[6~"
pub const page_up = "\x1b[5~"
pub const right = "\x1b[C"
pub const tab = "\t"
pub const undo = "\x1f"  // Ctrl-_
pub const up = "\x1b[A"
