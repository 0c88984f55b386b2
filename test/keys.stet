// What a terminal sends for each key. The tests in src/ and the script in this folder share these.

pub const enter = "\r"
pub const backspace = "\x7f"
pub const escape = "\x1b"
pub const tab = "\t"
pub const shift_tab = "\x1b[Z"

pub const up = "\x1b[A"
pub const down = "\x1b[B"
pub const right = "\x1b[C"
pub const left = "\x1b[D"
pub const page_up = "\x1b[5~"
pub const page_down = "\x1b[6~"

pub const ctrl_c = "\x03"
pub const ctrl_g = "\x07"
pub const ctrl_q = "\x11"
pub const ctrl_r = "\x12"
pub const ctrl_u = "\x15"

// Some terminals send these for Enter, Backspace and the arrows.
pub const line_feed = "\n"
pub const keypad_enter = "\x1bOM"
pub const ctrl_h = "\x08"
pub const application_up = "\x1bOA"
pub const application_down = "\x1bOB"
