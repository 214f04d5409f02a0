import text_search
import unicode
import extra/fuzzy
import ./dimension { Dimension }
import ./forms { searchable_form }
import ./hit { Hit }
import ./matcher { match_offsets, query }
import ./stretches { Stretch }
import ./version { Version }
import ./samples {
  Sketch, customers, day, dimension_of, numbered, member_of, nth_day, sketched, without_clashes,
}
import ./interval { Interval }

fn index_of(rows: [(Str, Str, Str, Str, Str)]) -> Index {
  Index.new(dimension_of(rows), day("2024-06-01"))
}

// Describes each hit by its current name, and any other name that matched.
fn found(index: Index, typed: Str) -> List<Text> {
  find(index, typed).map(member => {
    hit = Hit(index, member, typed)
    if hit.other is some(other) { "{hit.current.name} < {other.name}" } else { hit.current.name }
  })
}

fn members_found(index: Index, typed: Str) -> List<Text> {
  find(index, typed, index.workload.plan(typed))
    .map(member => copy index.dimension.members.at(member).natural_key)
}

fn customers_found(typed: Str) -> List<Text> {
  found(Index.new(customers(), day("2024-06-01")), typed)
}

test "with nothing typed, every member is listed by its current name" {
  expect customers_found(each("", "  ", "\u{a0}", "\u{3000}"))
    == ["Blue Harbor", "Café Müller", "Zenith Group"]
}

test "a space that isn't ASCII doesn't find a member without showing why" {
  index = index_of([
    ("1", "A", "Acme\u{a0}Ltd", "2010-01-01", "2020-01-01"),
    ("2", "A", "Birch", "2020-01-01", ""),
    ("3", "B", "Cedar", "2020-01-01", ""),
  ])
  expect found(index, "\u{a0}") == ["Birch", "Cedar"]
  expect found(index, "e\u{a0}l") == ["Birch < Acme\u{a0}Ltd"]
}

test "a Japanese keyboard's space, or a pasted no-break space, separates words" {
  index = index_of([("1", "A", "山田 商店", "2010-01-01", "")])
  expect found(index, "山田\u{3000}商店") == ["山田 商店"]
  expect customers_found("acme tools\u{a0}") == ["Zenith Group < Acme Tools"]
}

test "an old name finds the member, under its current name" {
  expect customers_found("acme tools") == ["Zenith Group < Acme Tools"]
  expect customers_found("indus") == ["Zenith Group < Acme Industries"]
}

test "a member is one hit, however many versions match" {
  expect customers_found("acme") == ["Zenith Group < Acme Tools"]
  expect customers_found("harbor") == ["Blue Harbor"]
}

test "case and accents don't matter" {
  expect customers_found(each("cafe muller", "CAFÉ", "Mull")) == ["Café Müller"]
  index = index_of([("1", "A", "ΟΔΟΣ Ромашка İZMİR", "2010-01-01", "")])
  expect found(index, each("ΟΔΟΣ", "οδος", "ромашка", "РОМ", "İzmir", "izmir")).size == 1
}

test "ß is SS in capitals" {
  index = index_of([
    ("1", "A", "Großhandel Weiß", "2010-01-01", ""),
    ("2", "B", "GROSSHANDEL WEISS", "2010-01-01", "2020-01-01"),
    ("3", "B", "Birch", "2020-01-01", ""),
  ])
  expect found(index, each("großhandel", "WEISS"))
    == ["Großhandel Weiß", "Birch < GROSSHANDEL WEISS"]
}

test "all the typed words have to match in one name" {
  expect customers_found("acme zenith").is_empty()
}

test "a good match on an old name beats a poor one on a current name, but loses a tie" {
  index = index_of([
    ("1", "A", "Acme", "2010-01-01", "2020-01-01"),
    ("2", "A", "Birch", "2020-01-01", ""),
    ("3", "B", "Alpaca Homes", "2010-01-01", ""),
    ("4", "C", "Acme", "2020-01-01", ""),
  ])
  expect found(index, "acme") == ["Acme", "Birch < Acme", "Alpaca Homes"]
}

test "an old name that matches is shown even if the current one matches too" {
  index = index_of([
    ("1", "A", "Acme Ltd", "2010-01-01", "2020-01-01"),
    ("2", "A", "Acme", "2020-01-01", ""),
  ])
  expect found(index, "acme") == ["Acme < Acme Ltd"]
}

test "a name that's typed in full comes first, and the rest keep their order" {
  index = index_of([
    ("1", "P1", "Tile 2 x 20", "2010-01-01", ""),
    ("2", "P2", "Tile 20 x 20", "2010-01-01", ""),
    ("3", "P3", "Tile 20 x 40", "2010-01-01", ""),
    ("4", "P4", "Tile 40 x 20", "2010-01-01", ""),
  ])
  expect members_found(index, "Tile 20 x 20") == ["P2", "P1", "P3", "P4"]
  expect members_found(index, " TILE  40 x 20 ") == ["P4", "P3"]
  expect members_found(index, "tile 20") == ["P1", "P2", "P3", "P4"]
}

test "the order of the words and the punctuation count toward an exact name" {
  (name, lookalike) =
    each(("John James", "James John"), ("Store 12 1", "Store 121"), ("Acme A/S", "Acme A/S/A"))
  index = index_of([("1", "A", lookalike, "2010-01-01", ""), ("2", "B", name, "2010-01-01", "")])
  expect found(index, name) == [name, lookalike]
}

test "the name beneath a hit is the exact one, if the member has had it" {
  index = index_of([
    ("1", "P1", "Tile 20 x 20", "2010-01-01", "2012-01-01"),
    ("2", "P1", "Tile 2 x 20", "2012-01-01", "2014-01-01"),
    ("3", "P1", "Slate", "2014-01-01", ""),
  ])
  expect found(index, "tile 20 x 20") == ["Slate < Tile 20 x 20"]
  expect Hit(index, member_of(index.dimension, "P1"), "tile 20 x 20").other?.used
    == samples.between("2010-01-01", "2012-01-01")
}

test "among exact names, the typed accents come first, and then a current name" {
  index = index_of([
    ("1", "C1", "Muller", "2010-01-01", ""),
    ("2", "C2", "Müller", "2010-01-01", "2015-01-01"),
    ("3", "C2", "Zenith", "2015-01-01", ""),
    ("4", "C3", "Muller", "2010-01-01", "2015-01-01"),
    ("5", "C3", "Birch", "2015-01-01", ""),
  ])
  expect members_found(index, "müller") == ["C2", "C1", "C3"]
  expect members_found(index, "muller") == ["C1", "C3", "C2"]
}

test "an id finds its member, under its current name, whatever spaces or marks are around it" {
  space = each(samples.padding)
  expect customers_found(each("C1", "{space}C1", "C1{space} ")) == ["Zenith Group"]
}

test "it has to be the whole id as it's written, and not a surrogate key" {
  ids = [
    "C1",
    "c1",
    "C10",
    "7",
    "007",
    "S 12",
    "S  12",
    "S\u{a0}12",
    "S12",
    "É1",
    "E\u{301}1",
    "E1",
    "Ｅ1",
    "E-1",
    "E–1",
    "E\u{200e}1",
  ]
  index = index_of(ids.map(id => ("101", id, "Birch", "2010-01-01", "")))
  for id in ids { expect members_found(index, id) == [id] }
  expect members_found(index, each("S", "12", "07", "C100", "s12", "C1 C10", "101")).is_empty()
}

test "the member with the id goes ahead of the names that match, and is still one hit" {
  index = index_of([
    ("1", "A", "Dock 12", "2010-01-01", ""),
    ("2", "B", "Dock 12 North", "2010-01-01", ""),
    ("3", "12", each("Birch", "Dock 12 Old", "Pier 1 Gate 2"), "2010-01-01", ""),
    ("4", "C", "Dock 12 North East", "2010-01-01", ""),
  ])
  expect members_found(index, "12") == ["12", "A", "B", "C"]
}

test "but a member that has had just that name is still the one selected" {
  index = index_of([
    ("1", "ACME", each("Birch", "Acme Ltd"), "2010-01-01", ""),
    ("2", "A", "Acme Co", "2010-01-01", ""),
    ("3", "B", "Acme", "2010-01-01", "2015-01-01"),
    ("4", "B", "Cedar", "2015-01-01", ""),
  ])
  expect members_found(index, "ACME") == ["B", "ACME", "A"]
}

test "a member that has had its own id as a name keeps its place among the exact names" {
  index = index_of([
    ("1", "ACME", "Acme", "2010-01-01", "2015-01-01"),
    ("2", "ACME", "Birch", "2015-01-01", ""),
    ("3", "A", "Acme Co", "2010-01-01", ""),
    ("4", "B", "Acme", "2010-01-01", ""),
  ])
  expect found(index, "ACME") == ["Acme", "Birch < Acme", "Acme Co"]
}

test "an old name is dated by all the versions in a row that had it" {
  index = index_of([
    ("1", "A", "Acme", "2010-01-01", "2012-01-01"),
    ("2", "A", "Acme", "2012-01-01", "2015-01-01"),
    ("3", "A", "Acme", "2013-01-01", "2013-01-01"),
    ("4", "A", "Acme International", "2015-01-01", "2020-01-01"),
    ("5", "A", "Birch", "2020-01-01", ""),
  ])
  expect Hit(index, member_of(index.dimension, "A"), "acme").other
    == Stretch { name: "Acme", used: samples.between("2010-01-01", "2015-01-01") }
}

test "a version with no days doesn't change the dates of an old name" {
  (name, date) = each(("Acme", "2005-01-01"), ("Acne", "2012-01-01"), ("Acme", "2022-01-01"))
  index = index_of([
    ("1", "A", name, date, date),
    ("2", "A", "Birch", "2000-01-01", "2010-01-01"),
    ("3", "A", "Acme", "2010-01-01", "2012-01-01"),
    ("4", "A", "Acme", "2012-01-01", "2020-01-01"),
    ("5", "A", "Cedar", "2020-01-01", ""),
  ])
  expect Hit(index, member_of(index.dimension, "A"), "acme").other
    == Stretch { name: "Acme", used: samples.between("2010-01-01", "2020-01-01") }
}

test "a planned name can be found, but isn't current yet" {
  index = index_of([
    ("1", "A", "Acme", "2010-01-01", "2024-06-02"),
    ("2", "A", "Birch", "2024-06-02", ""),
    ("3", "B", "Cedar", "2030-01-01", "2031-01-01"),
    ("4", "B", "Dogwood", "2031-01-01", ""),
  ])
  expect found(index, "") == ["Acme", "Cedar"] and found(index, "birch") == ["Acme < Birch"]
}

test "a member that has ended goes by the last name that was ever valid" {
  index = index_of([
    ("1", "A", "Acme", "2010-01-01", "2015-01-01"),
    ("2", "A", "Brich", "2015-01-01", "2015-01-01"),
    ("3", "A", "Birch", "2015-01-01", "2020-01-01"),
  ])
  expect found(index, "") == ["Birch"] and found(index, "brich") == ["Birch < Brich"]
}

test "a name that was never valid isn't current, unless the member had no other" {
  index = index_of([
    ("1", "A", "Acme", "2010-01-01", "2020-01-01"),
    ("2", "A", "Acne", "2013-01-01", "2013-01-01"),
    ("3", "B", "Brich", "2020-01-01", "2020-01-01"),
    ("4", "B", "Birch", "2030-01-01", ""),
    ("5", "C", "Cedra", "2015-01-01", "2015-01-01"),
    ("6", "C", "Cedar", "2016-01-01", "2016-01-01"),
  ])
  expect found(index, "") == ["Acme", "Birch", "Cedar"] and found(index, "acne") == ["Acme < Acne"]
}

test "a large dimension loses no member and repeats none" {
  rows = numbered(900, at => {
    ("M{at / 3}", "Shop {at}", Interval { start: nth_day(at), end: nth_day(at + 1) })
  })

  members = find(Index.new(Dimension.of(rows), nth_day(0)), "shop")
  expect members.size == 300 and Set.of(members).size == 300
}

type Name = Text where it.size <= 80

// The claims take the matcher's word for what matches, so this is what ties it to rule 5.
test "typing any name in full finds the member that had it" (old_name: Name, new_name: Name) {
  index = index_of([
    ("1", "A", old_name, "2010-01-01", "2020-01-01"),
    ("2", "A", new_name, "2020-01-01", ""),
  ])
  expect find(index, each(old_name, new_name)) == [member_of(index.dimension, "A")]
}

test "and it selects that member, ahead of one whose name has more" (name: Name, more: Name) {
  longer = each("{name} x{more}", "x{more} {name}")
  index = index_of([
    ("1", "A", longer, "2010-01-01", ""),
    ("2", "B", name, "2010-01-01", "2020-01-01"),
    ("3", "B", longer, "2020-01-01", ""),
  ])
  if not name.chars.all(char => samples.padding.has(char)) {
    expect found(index, name) == ["{longer} < {name}", longer]
  }
}

// Only an exact name comes ahead of another member's id, so that shows whether an old name is one.
fn is_found_exactly(name: Str, typed: Str) -> Bool {
  index = index_of([
    ("1", trim_padding(typed), "", "2010-01-01", ""),
    ("2", " owner", name, "2010-01-01", "2020-01-01"),
    ("3", " owner", "", "2020-01-01", ""),
  ])
  members_found(index, typed).first() == " owner"
}

type Pieces = List<(Piece, u8)> where 1 <= it.size <= 6
type Piece = Text where it.size <= 8

test "any name is exact for its plain form, and its plain form for it" (pieces: Pieces) {
  name = pieces
    .map(((text, choice)) => "{text}{samples.lookalikes[choice % samples.lookalikes.size].0}")
    .join("")
  plain = samples.plain_form(name)
  expect is_found_exactly(name, plain) and is_found_exactly(plain, name)
}

test "just the listed characters count as plain punctuation or digits" {
  set_time_limit(120s)
  for (char, plain) in samples.lookalikes { expect is_found_exactly("x{char}y", "x{plain}y") }

  signs = List.filled_by(94, at => u8('!' + at)).filter(byte => not byte.is_letter())
  all_signs = searchable_form(signs.utf8_lossy())
  for code in 0x80..0x1_0000 {
    char = Char.of(u32(code)) else continue

    // A symbol such as ≠ is a plain one with an accent.
    if query("x{char}").score("x") is not none or unicode.nfd("{char}") != "{char}" { continue }
    is_listed = samples.lookalikes.any(pair => pair.0 == char and not unicode.is_letter(pair.1))
    expect (query("{char}").score(all_signs) is not none) == is_listed
  }
}

test "every kind of space that's typed counts as a plain one" {
  index = Index.new(customers(), day("2024-06-01"))
  typed = each(" ", "acme tools", "tools acme", " e ", "r  b", "acme zenith")
  for space in samples.spaces {
    expect found(index, typed.replace(" ", "{space}")) == found(index, typed)
  }
}

test "every character matches itself, whatever its case or accent" {
  for code in 0..0x2_0000 {
    char = Char.of(u32(code)) else continue
    expect query("A{char}b").score(searchable_form("A{char}b")) is not none
  }
}

test "a name is found in any case, whichever case it's stored in" {
  set_time_limit(120s)
  for code in 0..0x2_0000 {
    char = Char.of(u32(code)) else continue
    written = "x{char}y"
    (upper, lower) = (unicode.upper(written), unicode.lower(written))
    if upper == "X{char}Y" and lower == written { continue }

    forms = Set.of([written, upper, lower, unicode.nfd(written)]).keys()
    index = index_of(forms.map(name => (name[..], name[..], name[..], "2010-01-01", "")))
    for typed in forms { expect find(index, typed).size == forms.size }
  }
}

// Two words have the same letters, as far as the search can tell, if each finds the other.
test "an exact name may differ in just the case and accents that the search ignores" {
  set_time_limit(120s)
  for code in 0..0x2_0000 {
    char = Char.of(u32(code)) else continue
    if unicode.category(char) is :unassigned | :private_use or "{char}".is_blank() { continue }

    parts = unicode.nfd("{char}")
    folded = text_search.fold("{char}")
    for form in Set.of(["", parts, parts.first_chars(1), folded, unicode.upper("{char}")]) {
      (one, other) = ("x{char}", "x{form}")
      if one == other { continue }

      is_same = query(one).score(searchable_form(other)) is not none
        and query(other).score(searchable_form(one)) is not none
      for (typed, name) in [(one, other), (other, one)] {
        both_forms = forms.Name { written: name, searchable: searchable_form(name) }
        expect (FullName(typed).exactness(both_forms) is not :inexact) == is_same
      }
    }
  }
}

// The matcher changes to other code at 256 names, and again for a name that's long or isn't ASCII.
test "in a large dimension, any kind of old name finds just the members that had it" {
  old_names = ["Acme", "Müller", "Ромашка", "Quay " + "and sons ".repeat(30)]
  rows = numbered(400, at => {
    name = if at % 2 == 0 { old_names[at / 2 % 4] } else { "Zip {at}" }
    ("M{at / 2}", name, Interval { start: nth_day(at % 2), end: nth_day(at % 2 + 1) })
  })

  index = Index.new(Dimension.of(rows), nth_day(1))
  name = each(old_names)
  expect members_found(index, name).sorted()
    == rows.filter(row => row.name == name).map(row => copy row.member).sorted()
}

test "the hits are the members that a scan of the rows finds, best first" (
  drawn: List<Sketch>,
  today: samples.Offset,
) {
  typed = each("", "acme", "corp", "cme", "e", "zz")
  rows = sketched(without_clashes(drawn))
  var best_scores = Map<Text, Int>()
  for row in rows {
    score = fuzzy.query(typed).score(row.name) else continue
    best_scores[row.member] = max(score, best_scores.get(row.member) else score)
  }

  index = Index.new(Dimension.of(rows), nth_day(today))
  hits = find(index, typed).map(member => Hit(index, member, typed))
  expect hits.map(hit => copy hit.current.member).sorted() == best_scores.keys().sorted()
  expect hits.map(hit => -best_scores[hit.current.member]).is_sorted()

  // What's shown explains why the member was found.
  for hit in hits {
    shown = [hit.current.name, hit.other?.name else hit.current.name]
    expect shown.filter_map(name => fuzzy.query(typed).score(name)).max()
      == best_scores[hit.current.member]
  }
}

test "an old name is dated by a whole stretch of days on which the member had it" (
  drawn: List<Sketch>,
  today: samples.Offset,
) {
  sketches = without_clashes(drawn.map(sketch => Sketch { ..sketch, member: 0 }))
  index = Index.new(Dimension.of(sketched(sketches)), nth_day(today))
  typed = each(samples.names)
  member = find(index, typed).first() else return
  other = Hit(index, member, typed).other else return

  // The member's name on each day that a row covers. The last day comes after every end.
  var days = List<(Int, Str)>()
  for offset in 0..16 {
    sketch = sketches.first_where(row => row.covers(offset)) else continue
    days.push((offset, samples.names[sketch.name]))
  }

  stretches = days.chunks_by(named => named.1).filter(stretch => stretch[0].1 == other.name)
  if stretches.is_empty() {
    expect sketched(sketches).any(row => row.name == other.name and row.valid == other.used)
  } else {
    stretch = stretches[stretches.size - 1]
    (first, last) = (stretch[0].0, stretch[stretch.size - 1].0)
    expect other.used.start == nth_day(first)
    expect other.used.end == if last == 15 { none } else { nth_day(last + 1) }
  }
}

// A generated name. Two are exact for each other just if they have the same `words`, so the model
// doesn't have to compare their text.
data Spelled { words: Words, has_accents: Bool, is_upper: Bool, spacing: Spacing, form: Form }
type Words = List<Word> where 1 <= it.size <= 3

table Word | plain: Str | accented: Str {
  two      | "2"        | "2"
  twenty   | "20"       | "20"
  company  | "A/S"      | "Å/S"
  as_word  | "As"       | "Ås"
  city     | "Lodz"     | "Łódź"
  white    | "Weiß"     | "We\u{301}iß"
}

// The ways to write two of the characters in those words.
table Form | two: Str | slash: Str {
  plain    | "2"      | "/"
  wide_two | "２"     | "/"
  all_wide | "２"     | "\u{ff0f}"
}

table Spacing | between: Str | around: Str {
  single      | " "          | ""
  double      | "  "         | " "
  no_break    | "\u{a0}"     | ""
  wide        | "\u{3000}\t" | "\u{200b}"
}

fn Spelled.words_as_written(self) -> List<Str> {
  @words.map(word => if @has_accents { word.accented } else { word.plain })
}

fn Form.of(self, text: Str) -> Text { text.replace("2", @two).replace("/", @slash) }

fn Spelled.forms(self) -> List<Text> { @words.map(word => @form.of(word.plain)) }

fn Spelled.text(self) -> Text {
  joined = @spacing.around + @form.of(@words_as_written().join(@spacing.between)) + @spacing.around
  if @is_upper { unicode.upper(joined) } else { joined }
}

// Where a name belongs among the hits, the lowest first, or none if it doesn't match.
fn Spelled.place(self, typed: Spelled, is_current: Bool) -> (Int, Int, Int, Bool)? {
  tier = if @words != typed.words {
    8
  } else {
    4 * Int(@forms() != typed.forms())
      + 2 * Int(@words_as_written() != typed.words_as_written())
      + Int(not is_current)
  }

  searchable = searchable_form(Spelled { ..self, form: :plain }.text())
  score = try query(Spelled { ..typed, form: :plain }.text()).score(searchable)
  (tier, -score, searchable.size, not is_current)
}

type Renames = List<(samples.Few, Spelled)> where it.size <= 12

// Each row lasts until its member's next one, and they start a day apart.
fn renamed(renames: Renames) -> List<Version> {
  numbered(renames.size, at => {
    (member, name) = renames[at]
    days = renames[at + 1..].find_where(next => next.0 == member)
    end = days.map(count => nth_day(at + 1 + count))
    ("M{member}", name.text(), Interval { start: nth_day(at), end })
  })
}

fn check_order(renames: Renames, typed: Spelled, today: Int) {
  rows = renamed(renames)
  index = Index.new(Dimension.of(rows), nth_day(today))
  place_of = List.filled_by(rows.size, at => {
    current = Hit(index, member_of(index.dimension, rows[at].member), "").current
    renames[at].1.place(typed, is_current: rows[at].name == current.name)
  })

  matching = List.filled_by(rows.size, at => at).filter(at => place_of[at] is not none)
  hits = find(index, typed.text()).map(member => Hit(index, member, typed.text()))
  expect Set.of(hits.map(hit => copy hit.current.member))
    == Set.of(matching.map(at => copy rows[at].member))

  var places = List<((Int, Int, Int, Bool), Text)>()
  for hit in hits {
    own = matching.filter(at => rows[at].member == hit.current.member)
    best = own.filter_map(at => place_of[at]).min() else panic("a hit has a matching name")
    places.push((best, text_search.fold(hit.current.name)))

    others = own.filter(at => rows[at].name != hit.current.name)
    beneath = others.first_where(at => rows[at].name == hit.other?.name)
    expect beneath.map(at => place_of[at] else panic("it matches"))
      == others.filter_map(at => place_of[at]).min()
  }

  expect places.is_sorted()
}

// Half of the names are given the typed words, or those in reverse, since chance would seldom.
test "whatever name is typed, the hits and the names beneath them are in the right order" (
  drawn: Renames,
  typed: Spelled,
  today: samples.Offset,
) {
  renames = List.filled_by(drawn.size, at => {
    (member, name) = drawn[at]
    words = [typed.words, name.words, typed.words.reversed(), name.words][at % 4]
    (member, Spelled { ..name, words })
  })

  check_order(renames, typed, today)
  for (_, name) in renames { check_order(renames, name, today) }
}

// The rows are repeated, so that the matcher has the 256 names that its fast code needs.
test "scoring each name by itself gives the order that the matcher does" (
  renames: Renames,
  drawn: Spelled,
) {
  names = renames.map(((_, name)) => name.text()) + ["Quay 20 " + "and sons ".repeat(60)]
  rows = numbered(260, at => {
    ("M{at}", names[at % names.size], samples.between("2010-01-01", ""))
  })

  whole = Index.new(Dimension.of(rows), nth_day(0))
  shared_out = Index.new(Dimension.of(rows), nth_day(0), slice_work: 1)
  expect shared_out.workload.plan("a") is :in_slices(_) and whole.workload.plan("a") is :at_once
  for typed in ["", "\u{301}", "2", "as", drawn.text()] {
    expect members_found(shared_out, typed) == members_found(whole, typed)
  }
}

type Marks = List<(u8, u8)> where it.size <= 3

// Each pair chooses a place and a mark.
fn with_marks(text: Str, marks: Marks) -> Text {
  var chars = text.char_list()
  for (place, choice) in marks {
    chars.insert(place % (chars.size + 1), samples.marks[choice % samples.marks.size])
  }

  chars.map(char => "{char}").join("")
}

fn unmarked(chars: [Char]) -> List<Char> { chars.filter(char => not samples.marks.has(char)) }

fn letters_picked_out(typed: Str, name: Str) -> List<Char> {
  match_offsets(typed, name).filter_map(offset => name[offset..].char_list().first())
}

// Returns all that can be seen of each hit.
fn seen_of(
  rows: [Version],
  typed: Str,
  today: Int,
) -> List<(Text, List<Char>, List<Char>, Interval?)> {
  index = Index.new(Dimension.of(copy rows), nth_day(today))
  find(index, typed).map(member => {
    hit = Hit(index, member, typed)
    beneath = hit.other?.name else ""
    picked_out = letters_picked_out(typed, hit.current.name) + letters_picked_out(typed, beneath)
    (copy hit.current.key, unmarked(beneath.char_list()), picked_out, hit.other?.used)
  })
}

// Half of the rows are given the typed name, so that a member often has it twice.
test "marks in the names and in what's typed change nothing that can be seen" (
  drawn: Renames,
  typed: Spelled,
  marks: [Marks; 13],
  today: samples.Offset,
) {
  rows = renamed(List.filled_by(drawn.size, at => (drawn[at].0, [typed, drawn[at].1][at % 2])))
  marked = List.filled_by(rows.size, at => Version {
    ..rows[at],
    name: with_marks(rows[at].name, marks[at]),
  })

  for text in ["", typed.text(), typed.text().first_chars(2)] {
    expect seen_of(marked, with_marks(text, marks[12]), today) == seen_of(rows, text, today)
  }
}

// The rows are searched twice, and the second time one member has what's typed as its id. The hits
// are told by their current versions' keys, which that doesn't change.
test "an id brings its member in just after the exact names, and moves nobody else" (
  renames: Renames,
  drawn: Spelled,
  today: samples.Offset,
) {
  rows = renamed(renames)
  by_name = Index.new(Dimension.of(rows), nth_day(today))
  owner = rows.first()?.member else return
  owner_key = Hit(by_name, member_of(by_name.dimension, owner), "").current.key
  for typed in [drawn] + renames.map(((_, name)) => name) {
    id = typed.text().trim_prefix(typed.spacing.around).trim_suffix(typed.spacing.around)
    with_id = rows.map(row => if row.member == owner { Version { ..row, member: id } } else { row })
    by_id = Index.new(Dimension.of(with_id), nth_day(today))

    var expected = keys_found(by_name, typed.text())
    exact = Set.of(renames.filter(((_, name)) => name.words == typed.words).map(named => named.0))
    if not exact.has(renames[0].0) {
      expected.retain(key => key != owner_key)
      expected.insert(exact.size, owner_key)
    }

    expect keys_found(by_id, typed.text()) == expected
  }
}

fn keys_found(index: Index, typed: Str) -> List<Text> {
  find(index, typed).map(member => copy Hit(index, member, typed).current.key)
}

test "each of 400 products that are named by their sizes is selected by its own name" {
  rows = numbered(400, at => {
    ("P{at}", "Tile {at / 20 + 1} x {at % 20 + 1}", samples.between("2010-01-01", ""))
  })

  index = Index.new(Dimension.of(rows), nth_day(0))
  expect rows.count(row => members_found(index, row.name).first() != row.member) == 0
}
