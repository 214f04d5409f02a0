// What a terminal sends for each key. The scripts here and the tests in src/ both use these.
pub const up = "\x1b[A"
pub const down = "\x1b[B"
pub const right = "\x1b[C"
pub const left = "\x1b[D"
pub const page_up = "\x1b[5~"
pub const page_down = "\x1b[6~"
pub const end_of_line = "\x1b[F"
pub const tab = "\t"
pub const enter = "\r"
pub const escape = "\x1b"
pub const backspace = "\x7f"

pub const shift_down = "\x1b[1;2B"
pub const ctrl_page_down = "\x1b[6;5~"
pub const ctrl_a = "\x01"
pub const ctrl_c = "\x03"
pub const ctrl_j = "\n"
pub const ctrl_n = "\x0e"
pub const ctrl_u = "\x15"
pub const ctrl_y = "\x19"

// The hits start on the screen's fourth row.
pub const click_third_hit_row = "\x1b[<0;5;6M\x1b[<0;5;6m"
pub const wheel_down_on_hits = "\x1b[<65;5;4M"

pub fn pasted(text: Str) -> Text { "\x1b[200~{text}\x1b[201~" }
