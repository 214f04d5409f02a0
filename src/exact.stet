// Whether a name is the very one that was typed. The matcher can't tell, since it scores each word
// by itself.
import unicode
import ./forms { with_plain_forms }
import ./spaces { is_only_padding, is_padding, with_single_spaces, without_marks }

// An exact name differs from what's typed only in case, accents, spacing or the forms of its
// characters. The best comes first.
pub type Exactness = same_accents | other_accents | inexact

// What's typed, prepared for comparing with many names.
pub type FullName { is_blank: Bool, spelling: Text, letters: Text, forms: Text, length: Size }

pub fn FullName.new(typed: Str) -> FullName {
  spelling = with_plain_forms(spelling_of(typed))
  letters = without_accents(spelling)
  length = letters.char_list().count(char => adds_length(char))
  FullName { is_blank: is_only_padding(typed), spelling, letters, forms: forms_of(typed), length }
}

pub fn FullName.exactness(self, name: Str) -> Exactness {
  if @rules_out(name) { return :inexact }

  spelling = with_plain_forms(spelling_of(name))
  if spelling == @spelling { return :same_accents }
  if without_accents(spelling) == @letters { :other_accents } else { :inexact }
}

// Whether an exact name, as it's written, has its characters in the forms that were typed.
pub fn FullName.has_forms_of(self, name: Str) -> Bool { forms_of(name) == @forms }

// The same, for any exact name that has only plain forms.
pub fn FullName.has_plain_forms(self) -> Bool { @forms == @letters }

fn forms_of(name: Str) -> Text { without_accents(spelling_of(name)) }

// A quick test that spares most names the comparison. Nearly all that match end in another letter
// than what's typed, or are longer.
pub fn FullName.rules_out(self, name: Str) -> Bool {
  if @is_blank { return true }
  if name.bytes.last() is some(last) and last is '!'..='~' {
    if @letters.bytes.last() != last.lower_ascii() { return true }
  }

  // Folding or decomposing a name never makes it shorter.
  var length = 0
  for char in name.chars {
    length += Int(adds_length(char))
    if length > @length { return true }
  }

  false
}

// A Korean syllable counts once, even if its vowel and last consonant are characters of their own.
fn adds_length(char: Char) -> Bool {
  not (is_padding(char) or is_accent(char) or char is '\u{1160}'..='\u{11ff}')
}

// Returns the name without its case, marks or spacing, and with its accents as characters of their
// own.
fn spelling_of(name: Str) -> Text {
  with_single_spaces(unicode.nfd(unicode.fold_full(without_marks(name))))
}

// This ignores just what the matcher does. `text_search.fold` won't do, since it merges some
// punctuation and keeps some accents, such as й's.
fn without_accents(spelling: Str) -> Text {
  var letters = ""
  for char in spelling.chars {
    if not is_accent(char) { letters.push_char(plain_letter(char)) }
  }

  // An accent by itself leaves a gap.
  with_single_spaces(letters)
}

fn is_accent(char: Char) -> Bool {
  char >= '\u{300}' and unicode.category(char) is :nonspacing_mark
}

// The letters that Unicode doesn't split into a plain one and an accent.
table plain_letter(char: Char) -> Char {
  'đ'  => 'd'
  'ħ'  => 'h'
  'ı'  => 'i'
  'ł'  => 'l'
  'ø'  => 'o'
  'ŧ'  => 't'
  else => char
}
