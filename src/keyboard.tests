// What a terminal sends for the keys that aren't letters. Enter is just "\r".
pub const up = "\x1b[A"
pub const down = "\x1b[B"
pub const right = "\x1b[C"
pub const left = "\x1b[D"
pub const end = "\x1b[F"
pub const escape = "\x1b"
pub const backspace = "\x7f"
pub const ctrl_c = "\x03"

// Moves from the column of codes, where the selection starts, to that of names.
pub const to_names = left.repeat(3)
