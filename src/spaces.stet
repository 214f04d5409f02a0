// Spaces of every kind, and invisible marks. `trim`, `words` and the matcher only know ASCII's
// spaces, but text that people type or paste has others, which look just the same.
import unicode
import ./history_meaning {
  is_padding_char, trimmed, trimming_again_changes_nothing, without_first_padding,
  without_last_padding,
}

// This counts the spaces that have no width too, as `Str.is_blank` does.
fn is_space(char: Char) -> Bool {
  claim result == is_blank_char(Int(char))

  char.is_space() or char is '\u{200b}'..='\u{200d}' | '\u{2060}' | '\u{feff}'
}

// The soft hyphen, and the marks that set the direction of text. Unlike a space, a mark doesn't
// separate words.
fn is_mark(char: Char) -> Bool {
  char is '\u{ad}' | '\u{61c}' | '\u{200e}' | '\u{200f}' | '\u{202a}'..='\u{202e}'
    | '\u{2066}'..='\u{2069}'
}

// Spaces and marks are both *padding*, which is ignored around a cell or an id.
pub fn is_padding(char: Char) -> Bool {
  claim result == is_padding_char(Int(char))

  is_space(char) or is_mark(char)
}

// Use this and not `Str.is_blank`, to which a mark is a letter.
pub fn is_only_padding(text: Str) -> Bool {
  claim result == (trimmed(text) == "")

  trim_padding(text).is_empty()
}

// `unicode.trim_where` would do the same, but it claims nothing about its result.
pub fn trim_padding(text: Str) -> Str {
  claim result == trimmed(text)

  // What's left is never just more padding, so a caller only has to ask whether it's empty.
  claim trimmed(result) == result

  proof trimming_again_changes_nothing(text)
  trim_last_padding(trim_first_padding(text))
}

fn trim_first_padding(text: Str) -> Str {
  claim result == without_first_padding(text)

  var kept = text, rest = text
  while rest.next_char() is some(char) and is_padding(char) {
    invariant rest == kept and without_first_padding(kept) == without_first_padding(text)

    kept = rest
  }

  kept
}

fn trim_last_padding(text: Str) -> Str {
  claim result == without_last_padding(text)

  var kept = text, rest = text
  while rest.next_back() is some(char) and is_padding(char) {
    invariant rest == kept and without_last_padding(kept) == without_last_padding(text)

    kept = rest
  }

  kept
}

pub fn without_marks(text: Str) -> Text {
  // The claims that compare names need to know that this returns.
  claim never panics
  claim terminates

  if text.is_ascii() or not text.chars.any(char => is_mark(char)) { return text }

  var kept = ""
  for char in text.chars {
    if not is_mark(char) { kept.push_char(char) }
  }

  kept
}

// Returns the words, with one plain space between each two.
pub fn with_single_spaces(text: Str) -> Text {
  unicode.split_where(text, char => is_space(char)).filter(word => not word.is_empty()).join(" ")
}
