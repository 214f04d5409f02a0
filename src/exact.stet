// Whether a name is the very one that was typed. The matcher can't tell, since it scores each word
// by itself.
import ./forms { Spelling, is_accent }
import ./spaces { is_only_padding, is_padding }

// An exact name differs from what's typed only in case, accents, spacing or the forms of its
// characters. The best comes first.
pub type Exactness = same_accents | other_accents | inexact

// What's typed, prepared for comparing with many names.
pub type FullName { is_blank: Bool, letters: Text, accents: Text, forms: Text, length: Size }

pub fn FullName.new(typed: Str) -> FullName {
  spelling = Spelling(typed)
  letters = spelling.letters()
  length = letters.char_list().count(char => adds_length(char))
  FullName {
    is_blank: is_only_padding(typed),
    letters,
    accents: spelling.letters_and_accents(),
    forms: spelling.letters_and_forms(),
    length,
  }
}

pub fn FullName.exactness(self, name: Str) -> Exactness {
  if @rules_out(name) { return :inexact }

  spelling = Spelling(name)
  if spelling.letters_and_accents() == @accents { return :same_accents }
  if spelling.letters() == @letters { :other_accents } else { :inexact }
}

// Whether an exact name, as it's written, has its characters in the forms that were typed.
pub fn FullName.has_forms_of(self, name: Str) -> Bool {
  Spelling(name).letters_and_forms() == @forms
}

// The same, for any exact name that has only plain forms.
pub fn FullName.has_plain_forms(self) -> Bool { @forms == @letters }

// A quick test that spares most names the comparison. Nearly all that match end in another letter
// than what's typed, or are longer.
pub fn FullName.rules_out(self, name: Str) -> Bool {
  if @is_blank { return true }
  if name.bytes.last() is some(last) and last is '!'..='~' {
    if @letters.bytes.last() != last.lower_ascii() { return true }
  }

  // Folding or decomposing a name never makes it shorter.
  var length = 0
  for char in name.chars {
    length += Int(adds_length(char))
    if length > @length { return true }
  }

  false
}

// A Korean syllable counts once, even if its vowel and last consonant are characters of their own.
fn adds_length(char: Char) -> Bool {
  not (is_padding(char) or is_accent(char) or char is '\u{1160}'..='\u{11ff}')
}
