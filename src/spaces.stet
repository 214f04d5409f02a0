// Spaces of every kind. `trim`, `words` and the matcher only know ASCII's, but text that people
// type or paste has others, which look just the same.
import unicode
import ./history_meaning { trimmed, without_first_spaces, without_last_spaces }

// This counts the spaces that have no width too, as `Str.is_blank` does.
pub fn is_space(char: Char) -> Bool {
  claim result == is_blank_char(Int(char))

  char.is_space() or char is '\u{200b}'..='\u{200d}' | '\u{2060}' | '\u{feff}'
}

// `unicode.trim_where` would do the same, but it claims nothing about its result.
pub fn trim_spaces(text: Str) -> Str {
  claim result == trimmed(text)

  trim_last_spaces(trim_first_spaces(text))
}

fn trim_first_spaces(text: Str) -> Str {
  claim result == without_first_spaces(text)

  var kept = text, rest = text
  while rest.next_char() is some(char) and is_space(char) {
    invariant rest == kept and without_first_spaces(kept) == without_first_spaces(text)

    kept = rest
  }

  kept
}

fn trim_last_spaces(text: Str) -> Str {
  claim result == without_last_spaces(text)

  var kept = text, rest = text
  while rest.next_back() is some(char) and is_space(char) {
    invariant rest == kept and without_last_spaces(kept) == without_last_spaces(text)

    kept = rest
  }

  kept
}

// Returns the words, with one plain space between each two.
pub fn with_single_spaces(text: Str) -> Text {
  unicode.split_where(text, char => is_space(char)).filter(word => not word.is_empty()).join(" ")
}
