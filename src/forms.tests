// Tries the forms of a name on every character, against what the matcher then finds.
import text_search
import ./exact { FullName }
import ./index { Index }
import ./matcher { query }
import ./samples { customers, day }
import ./search { find }
import ./spaces { trim_padding }
import ./searches { found, index_of, members_found }

// Only an exact name comes ahead of another member's id, so that shows whether an old name is one.
fn is_found_exactly(name: Str, typed: Str) -> Bool {
  index = index_of([
    ("1", trim_padding(typed), "", "2010-01-01", ""),
    ("2", " owner", name, "2010-01-01", "2020-01-01"),
    ("3", " owner", "", "2020-01-01", ""),
  ])
  members_found(index, typed).first() == " owner"
}

type Pieces = List<(Piece, u8)> where 1 <= it.size <= 6
type Piece = Text where it.size <= 8

test "any name is exact for its plain form, and its plain form for it" (pieces: Pieces) {
  name = pieces
    .map(((text, choice)) => "{text}{samples.lookalikes[choice % samples.lookalikes.size].0}")
    .join("")
  plain = samples.plain_form(name)
  expect is_found_exactly(name, plain) and is_found_exactly(plain, name)
}

test "just the listed characters count as plain punctuation or digits" {
  set_time_limit(120s)
  for (char, plain) in samples.lookalikes { expect is_found_exactly("x{char}y", "x{plain}y") }

  signs = List.filled_by(94, at => u8('!' + at)).filter(byte => not byte.is_letter())
  all_signs = searchable_form(signs.utf8_lossy())
  for code in 0x80..0x1_0000 {
    char = Char.of(u32(code)) else continue

    // A symbol such as ≠ is a plain one with an accent.
    if query("x{char}").score("x") is not none or unicode.nfd("{char}") != "{char}" { continue }
    is_listed = samples.lookalikes.any(pair => pair.0 == char and not unicode.is_letter(pair.1))
    expect (query("{char}").score(all_signs) is not none) == is_listed
  }
}

test "every kind of space that's typed counts as a plain one" {
  index = Index.new(customers(), day("2024-06-01"))
  typed = each(" ", "acme tools", "tools acme", " e ", "r  b", "acme zenith")
  for space in samples.spaces {
    expect found(index, typed.replace(" ", "{space}")) == found(index, typed)
  }
}

test "every character matches itself, whatever its case or accent" {
  for code in 0..0x2_0000 {
    char = Char.of(u32(code)) else continue
    expect query("A{char}b").score(searchable_form("A{char}b")) is not none
  }
}

test "a name is found in any case, whichever case it's stored in" {
  set_time_limit(120s)
  for code in 0..0x2_0000 {
    char = Char.of(u32(code)) else continue
    written = "x{char}y"
    (upper, lower) = (unicode.upper(written), unicode.lower(written))
    if upper == "X{char}Y" and lower == written { continue }

    forms = Set.of([written, upper, lower, unicode.nfd(written)]).keys()
    index = index_of(forms.map(name => (name[..], name[..], name[..], "2010-01-01", "")))
    for typed in forms { expect find(index, typed).size == forms.size }
  }
}

// Two words have the same letters, as far as the search can tell, if each finds the other.
test "an exact name may differ in just the case and accents that the search ignores" {
  set_time_limit(120s)
  for code in 0..0x2_0000 {
    char = Char.of(u32(code)) else continue
    if unicode.category(char) is :unassigned | :private_use or "{char}".is_blank() { continue }

    parts = unicode.nfd("{char}")
    folded = text_search.fold("{char}")
    for form in Set.of(["", parts, parts.first_chars(1), folded, unicode.upper("{char}")]) {
      (one, other) = ("x{char}", "x{form}")
      if one == other { continue }

      is_same = query(one).score(searchable_form(other)) is not none
        and query(other).score(searchable_form(one)) is not none
      for (typed, name) in [(one, other), (other, one)] {
        both_forms = Name { written: name, searchable: searchable_form(name) }
        expect (FullName(typed).exactness(both_forms) is not :inexact) == is_same
      }
    }
  }
}
