import unicode
import ./forms { searchable_form }

fn exactness(typed: Str, written: Str) -> Exactness {
  FullName(typed).exactness(Name { written, searchable: searchable_form(written) })
}

test exactness {
  "acme tools", "ACME Tools"                   => :as_typed
  " acme \u{3000}tools\u{a0}", "Acme\t\nTools" => :as_typed
  "WEISS", "Weiß"                              => :as_typed
  "οδος", "ΟΔΟΣ"                               => :as_typed
  "MÜLLER", "Mu\u{308}ller"                    => :as_typed
  "김철수", unicode.nfd("김철수")              => :as_typed
  "o'neil", "O’Neil"                           => :other_forms
  "muller", "Müller"                           => :other_accents
  "mùller", "Müller"                           => :other_accents
  "lodz", "Łódź"                               => :other_accents
  "a \u{301} b", "A B"                         => :other_accents
  "acme tools", "Tools Acme"                   => :inexact
  "acme tools", "AcmeTools"                    => :inexact
  "store 12 1", "Store 1 21"                   => :inexact
  "acme", "Acme."                              => :inexact
  "o'neil", "O`Neil"                           => :inexact
  "김", "기"                                   => :inexact
}

test "the forms that were typed count in their places, whatever the case and accents" {
  typed = "ａ l’ete d'or"
  expect exactness(typed, "Ａ  L’Été d'Or") == :other_accents
  expect exactness(typed, each("A l’ete d'or", "ａ l'ete d’or", "ａ l‘ete d'or")) == :other_forms
  expect exactness(typed, "A L’Été d'Or") == :other_forms_and_accents
}

test "with nothing typed, not even a blank name is exact" {
  expect exactness(each("", " ", "\u{3000}"), each("", " ", "\u{301}", "Acme")) == :inexact
}
