import ./samples

test "trimming removes every space and mark at either end, and no other character" {
  set_time_limit(120s)
  for code in 0..0x11_0000 {
    char = Char.of(u32(code)) else continue
    text = "{char}1{char}2{char}"
    is_ignored = "{char}".is_blank() or samples.marks.has(char)
    expect trim_padding(text) == if is_ignored { "1{char}2" } else { text }
  }
}
