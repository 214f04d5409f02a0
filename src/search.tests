import ./dimension { Dimension }
import ./interval { Interval }
import ./samples { customers, day, member_of, nth_day, numbered }
import ./searches { found, index_of, members_found }

fn customers_found(typed: Str) -> List<Text> {
  found(Index.new(customers(), day("2024-06-01")), typed)
}

// ## Which members are found

test "with nothing typed, every member is listed by its current name" {
  expect customers_found(each("", "  ", "\u{a0}", "\u{3000}"))
    == ["Blue Harbor", "Café Müller", "Zenith Group"]
}

test "an old name finds the member, under its current name" {
  expect customers_found("acme tools") == ["Zenith Group < Acme Tools"]
  expect customers_found("indus") == ["Zenith Group < Acme Industries"]
}

test "a member is one hit, however many versions match" {
  expect customers_found("acme") == ["Zenith Group < Acme Tools"]
  expect customers_found("harbor") == ["Blue Harbor"]
}

test "all the typed words have to match in one name" {
  expect customers_found("acme zenith").is_empty()
}

test "case and accents don't matter" {
  expect customers_found(each("cafe muller", "CAFÉ", "Mull")) == ["Café Müller"]
  index = index_of([("1", "A", "ΟΔΟΣ Ромашка İZMİR", "2010-01-01", "")])
  expect found(index, each("ΟΔΟΣ", "οδος", "ромашка", "РОМ", "İzmir", "izmir")).size == 1
}

test "ß is SS in capitals" {
  index = index_of([
    ("1", "A", "Großhandel Weiß", "2010-01-01", ""),
    ("2", "B", "GROSSHANDEL WEISS", "2010-01-01", "2020-01-01"),
    ("3", "B", "Birch", "2020-01-01", ""),
  ])
  expect found(index, each("großhandel", "WEISS"))
    == ["Großhandel Weiß", "Birch < GROSSHANDEL WEISS"]
}

test "a space that isn't ASCII doesn't find a member without showing why" {
  index = index_of([
    ("1", "A", "Acme\u{a0}Ltd", "2010-01-01", "2020-01-01"),
    ("2", "A", "Birch", "2020-01-01", ""),
    ("3", "B", "Cedar", "2020-01-01", ""),
  ])
  expect found(index, "\u{a0}") == ["Birch", "Cedar"]
  expect found(index, "e\u{a0}l") == ["Birch < Acme\u{a0}Ltd"]
}

test "a Japanese keyboard's space, or a pasted no-break space, separates words" {
  index = index_of([("1", "A", "山田 商店", "2010-01-01", "")])
  expect found(index, "山田\u{3000}商店") == ["山田 商店"]
  expect customers_found("acme tools\u{a0}") == ["Zenith Group < Acme Tools"]
}

type Name = Text where it.size <= 80

// The claims take the matcher's word for what matches, so this is what ties it to rule 5.
test "typing any name in full finds the member that had it" (old_name: Name, new_name: Name) {
  index = index_of([
    ("1", "A", old_name, "2010-01-01", "2020-01-01"),
    ("2", "A", new_name, "2020-01-01", ""),
  ])
  expect find(index, each(old_name, new_name)) == [member_of(index.dimension, "A")]
}

// ## Their order

test "a good match on an old name beats a poor one on a current name, but loses a tie" {
  index = index_of([
    ("1", "A", "Acme", "2010-01-01", "2020-01-01"),
    ("2", "A", "Birch", "2020-01-01", ""),
    ("3", "B", "Alpaca Homes", "2010-01-01", ""),
    ("4", "C", "Acme", "2020-01-01", ""),
  ])
  expect found(index, "acme") == ["Acme", "Birch < Acme", "Alpaca Homes"]
}

test "a name that's typed in full comes first, and the rest keep their order" {
  index = index_of([
    ("1", "P1", "Tile 2 x 20", "2010-01-01", ""),
    ("2", "P2", "Tile 20 x 20", "2010-01-01", ""),
    ("3", "P3", "Tile 20 x 40", "2010-01-01", ""),
    ("4", "P4", "Tile 40 x 20", "2010-01-01", ""),
  ])
  expect members_found(index, "Tile 20 x 20") == ["P2", "P1", "P3", "P4"]
  expect members_found(index, " TILE  40 x 20 ") == ["P4", "P3"]
  expect members_found(index, "tile 20") == ["P1", "P2", "P3", "P4"]
}

test "the order of the words and the punctuation count toward an exact name" {
  (name, lookalike) =
    each(("John James", "James John"), ("Store 12 1", "Store 121"), ("Acme A/S", "Acme A/S/A"))
  index = index_of([("1", "A", lookalike, "2010-01-01", ""), ("2", "B", name, "2010-01-01", "")])
  expect found(index, name) == [name, lookalike]
}

test "among exact names, the typed accents come first, and then a current name" {
  index = index_of([
    ("1", "C1", "Muller", "2010-01-01", ""),
    ("2", "C2", "Müller", "2010-01-01", "2015-01-01"),
    ("3", "C2", "Zenith", "2015-01-01", ""),
    ("4", "C3", "Muller", "2010-01-01", "2015-01-01"),
    ("5", "C3", "Birch", "2015-01-01", ""),
  ])
  expect members_found(index, "müller") == ["C2", "C1", "C3"]
  expect members_found(index, "muller") == ["C1", "C3", "C2"]
}

test "and it selects that member, ahead of one whose name has more" (name: Name, more: Name) {
  longer = each("{name} x{more}", "x{more} {name}")
  index = index_of([
    ("1", "A", longer, "2010-01-01", ""),
    ("2", "B", name, "2010-01-01", "2020-01-01"),
    ("3", "B", longer, "2020-01-01", ""),
  ])
  if not name.chars.all(char => samples.padding.has(char)) {
    expect found(index, name) == ["{longer} < {name}", longer]
  }
}

// ## Ids

test "an id finds its member, under its current name, whatever spaces or marks are around it" {
  space = each(samples.padding)
  expect customers_found(each("C1", "{space}C1", "C1{space} ")) == ["Zenith Group"]
}

test "it has to be the whole id as it's written, and not a surrogate key" {
  ids = [
    "C1",
    "c1",
    "C10",
    "7",
    "007",
    "S 12",
    "S  12",
    "S\u{a0}12",
    "S12",
    "É1",
    "E\u{301}1",
    "E1",
    "Ｅ1",
    "E-1",
    "E–1",
    "E\u{200e}1",
  ]
  index = index_of(ids.map(id => ("101", id, "Birch", "2010-01-01", "")))
  for id in ids { expect members_found(index, id) == [id] }
  expect members_found(index, each("S", "12", "07", "C100", "s12", "C1 C10", "101")).is_empty()
}

test "the member with the id goes ahead of the names that match, and is still one hit" {
  index = index_of([
    ("1", "A", "Dock 12", "2010-01-01", ""),
    ("2", "B", "Dock 12 North", "2010-01-01", ""),
    ("3", "12", each("Birch", "Dock 12 Old", "Pier 1 Gate 2"), "2010-01-01", ""),
    ("4", "C", "Dock 12 North East", "2010-01-01", ""),
  ])
  expect members_found(index, "12") == ["12", "A", "B", "C"]
}

test "but a member that has had just that name is still the one selected" {
  index = index_of([
    ("1", "ACME", each("Birch", "Acme Ltd"), "2010-01-01", ""),
    ("2", "A", "Acme Co", "2010-01-01", ""),
    ("3", "B", "Acme", "2010-01-01", "2015-01-01"),
    ("4", "B", "Cedar", "2015-01-01", ""),
  ])
  expect members_found(index, "ACME") == ["B", "ACME", "A"]
}

test "a member that has had its own id as a name keeps its place among the exact names" {
  index = index_of([
    ("1", "ACME", "Acme", "2010-01-01", "2015-01-01"),
    ("2", "ACME", "Birch", "2015-01-01", ""),
    ("3", "A", "Acme Co", "2010-01-01", ""),
    ("4", "B", "Acme", "2010-01-01", ""),
  ])
  expect found(index, "ACME") == ["Acme", "Birch < Acme", "Acme Co"]
}

// ## Large dimensions

test "a large dimension loses no member and repeats none" {
  rows = numbered(900, at => {
    ("M{at / 3}", "Shop {at}", Interval { start: nth_day(at), end: nth_day(at + 1) })
  })

  members = find(Index.new(Dimension.of(rows), nth_day(0)), "shop")
  expect members.size == 300 and Set.of(members).size == 300
}

// The matcher changes to other code at 256 names, and again for a name that's long or isn't ASCII.
test "in a large dimension, any kind of old name finds just the members that had it" {
  old_names = ["Acme", "Müller", "Ромашка", "Quay " + "and sons ".repeat(30)]
  rows = numbered(400, at => {
    name = if at % 2 == 0 { old_names[at / 2 % 4] } else { "Zip {at}" }
    ("M{at / 2}", name, Interval { start: nth_day(at % 2), end: nth_day(at % 2 + 1) })
  })

  index = Index.new(Dimension.of(rows), nth_day(1))
  name = each(old_names)
  expect members_found(index, name).sorted()
    == rows.filter(row => row.name == name).map(row => copy row.member).sorted()
}

test "each of 400 products that are named by their sizes is selected by its own name" {
  rows = numbered(400, at => {
    ("P{at}", "Tile {at / 20 + 1} x {at % 20 + 1}", samples.between("2010-01-01", ""))
  })

  index = Index.new(Dimension.of(rows), nth_day(0))
  expect rows.count(row => members_found(index, row.name).first() != row.member) == 0
}
