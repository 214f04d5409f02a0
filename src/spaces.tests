test "trimming removes every space at either end, and no other character" {
  set_time_limit(120s)
  for code in 0..0x11_0000 {
    char = Char.of(u32(code)) else continue
    text = "{char}1{char}2{char}"
    expect trim_spaces(text) == if "{char}".is_blank() { "1{char}2" } else { text }
  }
}
