import unicode

fn exactness(typed: Str, name: Str) -> Exactness { FullName(typed).exactness(name) }

test exactness {
  "acme tools", "ACME Tools"                   => :same_accents
  " acme \u{3000}tools\u{a0}", "Acme\t\nTools" => :same_accents
  "WEISS", "Weiß"                              => :same_accents
  "οδος", "ΟΔΟΣ"                               => :same_accents
  "MÜLLER", "Mu\u{308}ller"                    => :same_accents
  "김철수", unicode.nfd("김철수")              => :same_accents
  "o'neil", "O’Neil"                           => :same_accents
  "muller", "Müller"                           => :other_accents
  "mùller", "Müller"                           => :other_accents
  "lodz", "Łódź"                               => :other_accents
  "a \u{301} b", "A B"                         => :other_accents
  "acme tools", "Tools Acme"                   => :inexact
  "acme tools", "AcmeTools"                    => :inexact
  "store 12 1", "Store 1 21"                   => :inexact
  "acme", "Acme."                              => :inexact
  "o'neil", "O`Neil"                           => :inexact
  "김", "기"                                   => :inexact
}

test "the forms that were typed count in their places, whatever the case and accents" {
  typed = FullName("ａ l’ete d'or")
  expect typed.has_forms_of("Ａ  L’Été d'Or")
  expect not typed.has_forms_of(each("A l’ete d'or", "ａ l'ete d’or", "ａ l‘ete d'or"))
}

test "with nothing typed, not even a blank name is exact" {
  expect exactness(each("", " ", "\u{3000}"), each("", " ", "\u{301}", "Acme")) == :inexact
}
