// What a terminal sends for each key, and some runs of keys that several files of tests use.

pub const up = "\x1b[A"
pub const down = "\x1b[B"
pub const right = "\x1b[C"
pub const left = "\x1b[D"
pub const shift_up = "\x1b[1;2A"
pub const shift_down = "\x1b[1;2B"
pub const home = "\x1b[H"
pub const end = "\x1b[F"
pub const page_up = "\x1b[5~"
pub const page_down = "\x1b[6~"
pub const delete = "\x1b[3~"
pub const enter = "\r"
pub const escape = "\x1b"
pub const back_tab = "\x1b[Z"

// Draws a frame of four rows for fair.txt, which leaves six words over, and goes back to its top.
pub const place_fair = "a" + enter + up.repeat(6) + enter + home

// Adds a notice, and stops while that's still being moved.
pub const add_lost_cat = "nLost cat" + enter

// Whole commands, so that random play gets somewhere, and single keys, so that it also goes astray.
pub const moves: List<Text> = [
  up,
  down,
  left,
  right,
  shift_down,
  shift_down + shift_down,
  home,
  end,
  enter,
  enter,
  escape,
  "\t",
  back_tab,
  "[",
  "]",
  "f",
  "m",
  "s",
  "c",
  "f" + right + "c",
  "t",
  "l",
  "b",
  "x",
  "p",
  "P",
  "u",
  "U",
  "?",
  "a" + enter,
  "a" + down + enter,
  "a" + enter + up.repeat(7) + enter + down,
  "ax" + escape,
  "l" + right + enter,
  "lp" + enter,
  "l\t" + enter,
  "nJumble sale at noon" + enter,
]
