// What a terminal sends for the keys that tests type, both in src/ and in the script here.

pub const up = "\x1b[A"
pub const down = "\x1b[B"
pub const right = "\x1b[C"
pub const left = "\x1b[D"
pub const escape = "\x1b"
pub const clear = "\x15"  // Ctrl-U, which empties a field
pub const ctrl_c = "\x03"
pub const ctrl_z = "\x1a"

// In a fresh demo, this airs the first five breaks and ends the match after three games.
pub const sweep = "ay".repeat(5) + "o\r"

// This goes on to air Trophy as it stands, which leaves no break open.
pub const sweep_and_trophy = sweep + down.repeat(3) + "ay"

// With Trophy's first spot selected, this gives Acorn From 1.
pub const acorn_from_1 = "t1\r\r\r\r"
