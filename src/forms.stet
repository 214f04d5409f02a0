// Every conversion that a search makes of a name, or of what's typed. In the other modules, a
// parameter or a field is named for the form that it has:
// - `written`: a name as the file has it and the screen shows it. A version's name is always this.
// - `typed`: the search, just as it was typed.
// - `searchable`: a name as the matcher is given it.
// - `spelling`: a name or a search as it's compared for being exact.
import unicode
import ./spaces { with_single_spaces, without_marks }

// One name, in both of those forms.
pub data Name { written: Str, searchable: Str }

// Returns a name without its marks, and with its characters in their plain forms.
pub fn searchable_form(written: Str) -> Text {
  unmarked = without_marks(written)
  if unmarked.is_ascii() { return unmarked }

  for_matcher(unmarked, is_folded: needs_folding(unmarked))
}

// Returns a position for each byte of a name's searchable form: that of the written character that
// it came from.
pub fn searchable_origins(written: Str) -> List<Size> {
  var origins = List<Size>()
  is_folded = needs_folding(written)
  for (origin, char) in unicode.char_indices(written) {
    origins.grow_by(for_matcher(without_marks("{char}"), is_folded).size, origin)
  }

  origins
}

// Returns what's typed as the matcher is given it. Case never matters, since people remember a name
// but not how the warehouse capitalizes it.
pub fn query_form(typed: Str) -> Text {
  unicode.lower_simple(for_matcher(with_single_spaces(without_marks(typed)), is_folded: true))
}

fn for_matcher(unmarked: Str, is_folded: Bool) -> Text {
  with_plain_forms(if is_folded { unicode.fold_full(unmarked) } else { unmarked })
}

// The matcher ignores case a letter at a time, so it can't tell that ß is SS. A name with such a
// letter is folded for it. Any other keeps its capitals, which the ranking can use.
fn needs_folding(name: Str) -> Bool { unicode.fold_full(name) != unicode.lower_simple(name) }

// A name or a search without its case, marks or spacing, and with its accents as characters of
// their own.
pub type Spelling { text: Text }

pub fn Spelling.new(written: Str) -> Spelling { Spelling.of_unmarked(without_marks(written)) }

pub fn Spelling.of_unmarked(unmarked: Str) -> Spelling {
  Spelling { text: with_single_spaces(unicode.nfd(unicode.fold_full(unmarked))) }
}

// This has neither the accents nor the forms that were written, and the next two each keep one.
pub fn Spelling.letters(self) -> Text { without_accents(@letters_and_accents()) }

pub fn Spelling.letters_and_accents(self) -> Text { with_plain_forms(@text) }

pub fn Spelling.letters_and_forms(self) -> Text { without_accents(@text) }

// This ignores just what the matcher does. `text_search.fold` won't do, since it merges some
// punctuation and keeps some accents, such as й's.
fn without_accents(decomposed: Str) -> Text {
  var letters = ""
  for char in decomposed.chars {
    if not is_accent(char) { letters.push_char(plain_letter(char)) }
  }

  // An accent by itself leaves a gap.
  with_single_spaces(letters)
}

pub fn is_accent(char: Char) -> Bool {
  char >= '\u{300}' and unicode.category(char) is :nonspacing_mark
}

// The letters that Unicode doesn't split into a plain one and an accent.
table plain_letter(char: Char) -> Char {
  'đ'  => 'd'
  'ħ'  => 'h'
  'ı'  => 'i'
  'ł'  => 'l'
  'ø'  => 'o'
  'ŧ'  => 't'
  else => char
}

// How far the full-width characters are from their ASCII twins.
const full_width_offset = 0xfee0

// Some characters look like a plain one, which is all that most keyboards can type.
fn plain_form(char: Char) -> Char {
  match char {
    '\u{2018}' | '\u{2019}' | '\u{2bc}' => '\''
    '\u{201c}' | '\u{201d}' => '"'
    '\u{2010}'..='\u{2015}' | '\u{2212}' => '-'
    '\u{ff01}'..='\u{ff5e}' => Char(u8(Int(char) - full_width_offset))
    else => char
  }
}

// If the text's case is to be folded, do that first, since ŉ folds to ʼn.
fn with_plain_forms(take text: Text) -> Text {
  if text.chars.all(char => plain_form(char) == char) { return text }

  var plain = ""
  for char in text.chars { plain.push_char(plain_form(char)) }
  plain
}
