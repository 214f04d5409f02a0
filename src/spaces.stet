// Spaces of every kind. `trim`, `words` and the matcher only know ASCII's, but text that people
// type or paste has others, which look just the same.
import unicode

// This counts the spaces that have no width too, as `Str.is_blank` does.
pub fn is_space(char: Char) -> Bool {
  claim result == is_blank_char(Int(char))

  char.is_space() or char is '\u{200b}'..='\u{200d}' | '\u{2060}' | '\u{feff}'
}

pub fn trim_spaces(text: Str) -> Str { unicode.trim_where(text, char => is_space(char)) }

// Returns the words, with one plain space between each two.
pub fn with_single_spaces(text: Str) -> Text {
  unicode.split_where(text, char => is_space(char)).filter(word => not word.is_empty()).join(" ")
}
