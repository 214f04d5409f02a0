// Whether a name is the very one that was typed. The matcher can't tell, since it scores each word
// by itself.
import ./forms { Name, Spelling, is_accent }
import ./spaces { is_only_padding, is_padding }

// An exact name differs from what's typed only in case, accents, spacing or the forms of its
// characters. The hits, and the names that could go beneath one, both come in this order.
pub type Exactness = as_typed | other_accents | other_forms | other_forms_and_accents | inexact

table exactness_with(has_typed_forms: Bool, has_typed_accents: Bool) -> Exactness {
  true  | true  => :as_typed
  true  | false => :other_accents
  false | true  => :other_forms
  false | false => :other_forms_and_accents
}

// What's typed, prepared for comparing with many names.
pub type FullName { is_blank: Bool, letters: Text, accents: Text, forms: Text, length: Size }

pub fn FullName.new(typed: Str) -> FullName {
  spelling = Spelling(typed)
  letters = spelling.letters()
  length = letters.char_list().count(char => adds_length(char))
  FullName {
    is_blank: is_only_padding(typed),
    letters,
    accents: spelling.letters_and_accents(),
    forms: spelling.letters_and_forms(),
    length,
  }
}

pub fn FullName.exactness(self, name: Name) -> Exactness {
  if @rules_out(name.searchable) { return :inexact }

  spelling = Spelling(name.written)
  if not @has_letters_of(spelling) { return :inexact }
  exactness_with(spelling.letters_and_forms() == @forms, spelling.letters_and_accents() == @accents)
}

pub fn FullName.has_letters_of(self, spelling: Spelling) -> Bool { spelling.letters() == @letters }

// A quick test that spares most names the comparison. Nearly all that match end in another letter
// than what's typed, or are longer.
pub fn FullName.rules_out(self, searchable: Str) -> Bool {
  if @is_blank { return true }
  if searchable.bytes.last() is some(last) and last is '!'..='~' {
    if @letters.bytes.last() != last.lower_ascii() { return true }
  }

  // Folding or decomposing a name never makes it shorter.
  var length = 0
  for char in searchable.chars {
    length += Int(adds_length(char))
    if length > @length { return true }
  }

  false
}

// A Korean syllable counts once, even if its vowel and last consonant are characters of their own.
fn adds_length(char: Char) -> Bool {
  not (is_padding(char) or is_accent(char) or char is '\u{1160}'..='\u{11ff}')
}
