// Characters that look like a plain one, which is all that most keyboards can type.

// How far the full-width characters are from their ASCII twins.
const full_width_offset = 0xfee0

fn plain_form(char: Char) -> Char {
  match char {
    '\u{2018}' | '\u{2019}' | '\u{2bc}' => '\''
    '\u{201c}' | '\u{201d}' => '"'
    '\u{2010}'..='\u{2015}' | '\u{2212}' => '-'
    '\u{ff01}'..='\u{ff5e}' => Char(u8(Int(char) - full_width_offset))
    else => char
  }
}

// If the text's case is to be folded, do that first, since ŉ folds to ʼn.
pub fn with_plain_forms(take text: Text) -> Text {
  if text.chars.all(char => plain_form(char) == char) { return text }

  var plain = ""
  for char in text.chars { plain.push_char(plain_form(char)) }
  plain
}
