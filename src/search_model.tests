// Compares the hits, and their order, with models on generated names.
import text_search
import unicode
import extra/fuzzy
import ./dimension { Dimension }
import ./forms { searchable_form }
import ./hit { Hit }
import ./index { Index }
import ./interval { Interval }
import ./matcher { match_offsets, query }
import ./samples { Sketch, member_of, nth_day, numbered, sketched, without_clashes }
import ./search { find }
import ./searches { members_found }
import ./version { Version }

test "the hits are the members that a scan of the rows finds, best first" (
  drawn: List<Sketch>,
  today: samples.Offset,
) {
  typed = each("", "acme", "corp", "cme", "e", "zz")
  rows = sketched(without_clashes(drawn))
  var best_scores = Map<Text, Int>()
  for row in rows {
    score = fuzzy.query(typed).score(row.name) else continue
    best_scores[row.member] = max(score, best_scores.get(row.member) else score)
  }

  index = Index.new(Dimension.of(rows), nth_day(today))
  hits = find(index, typed).map(member => Hit(index, member, typed))
  expect hits.map(hit => copy hit.current.member).sorted() == best_scores.keys().sorted()
  expect hits.map(hit => -best_scores[hit.current.member]).is_sorted()

  // What's shown explains why the member was found.
  for hit in hits {
    shown = [hit.current.name, hit.other?.name else hit.current.name]
    expect shown.filter_map(name => fuzzy.query(typed).score(name)).max()
      == best_scores[hit.current.member]
  }
}

// A generated name. Two are exact for each other just if they have the same `words`, so the model
// doesn't have to compare their text.
data Spelled { words: Words, has_accents: Bool, is_upper: Bool, spacing: Spacing, form: Form }
type Words = List<Word> where 1 <= it.size <= 3

table Word | plain: Str | accented: Str {
  two      | "2"        | "2"
  twenty   | "20"       | "20"
  company  | "A/S"      | "Å/S"
  as_word  | "As"       | "Ås"
  city     | "Lodz"     | "Łódź"
  white    | "Weiß"     | "We\u{301}iß"
}

// The ways to write two of the characters in those words.
table Form | two: Str | slash: Str {
  plain    | "2"      | "/"
  wide_two | "２"     | "/"
  all_wide | "２"     | "\u{ff0f}"
}

table Spacing | between: Str | around: Str {
  single      | " "          | ""
  double      | "  "         | " "
  no_break    | "\u{a0}"     | ""
  wide        | "\u{3000}\t" | "\u{200b}"
}

fn Spelled.words_as_written(self) -> List<Str> {
  @words.map(word => if @has_accents { word.accented } else { word.plain })
}

fn Form.of(self, text: Str) -> Text { text.replace("2", @two).replace("/", @slash) }

fn Spelled.forms(self) -> List<Text> { @words.map(word => @form.of(word.plain)) }

fn Spelled.text(self) -> Text {
  joined = @spacing.around + @form.of(@words_as_written().join(@spacing.between)) + @spacing.around
  if @is_upper { unicode.upper(joined) } else { joined }
}

// Where a name belongs among the hits, the lowest first, or none if it doesn't match.
fn Spelled.place(self, typed: Spelled, is_current: Bool) -> (Int, Int, Int, Bool)? {
  tier = if @words != typed.words {
    8
  } else {
    4 * Int(@forms() != typed.forms())
      + 2 * Int(@words_as_written() != typed.words_as_written())
      + Int(not is_current)
  }

  searchable = searchable_form(Spelled { ..self, form: :plain }.text())
  score = try query(Spelled { ..typed, form: :plain }.text()).score(searchable)
  (tier, -score, searchable.size, not is_current)
}

type Renames = List<(samples.Few, Spelled)> where it.size <= 12

// Each row lasts until its member's next one, and they start a day apart.
fn renamed(renames: Renames) -> List<Version> {
  numbered(renames.size, at => {
    (member, name) = renames[at]
    days = renames[at + 1..].find_where(next => next.0 == member)
    end = days.map(count => nth_day(at + 1 + count))
    ("M{member}", name.text(), Interval { start: nth_day(at), end })
  })
}

fn check_order(renames: Renames, typed: Spelled, today: Int) {
  rows = renamed(renames)
  index = Index.new(Dimension.of(rows), nth_day(today))
  place_of = List.filled_by(rows.size, at => {
    current = Hit(index, member_of(index.dimension, rows[at].member), "").current
    renames[at].1.place(typed, is_current: rows[at].name == current.name)
  })

  matching = List.filled_by(rows.size, at => at).filter(at => place_of[at] is not none)
  hits = find(index, typed.text()).map(member => Hit(index, member, typed.text()))
  expect Set.of(hits.map(hit => copy hit.current.member))
    == Set.of(matching.map(at => copy rows[at].member))

  var places = List<((Int, Int, Int, Bool), Text)>()
  for hit in hits {
    own = matching.filter(at => rows[at].member == hit.current.member)
    best = own.filter_map(at => place_of[at]).min() else panic("a hit has a matching name")
    places.push((best, text_search.fold(hit.current.name)))

    others = own.filter(at => rows[at].name != hit.current.name)
    beneath = others.first_where(at => rows[at].name == hit.other?.name)
    expect beneath.map(at => place_of[at] else panic("it matches"))
      == others.filter_map(at => place_of[at]).min()
  }

  expect places.is_sorted()
}

// Half of the names are given the typed words, or those in reverse, since chance would seldom.
test "whatever name is typed, the hits and the names beneath them are in the right order" (
  drawn: Renames,
  typed: Spelled,
  today: samples.Offset,
) {
  renames = List.filled_by(drawn.size, at => {
    (member, name) = drawn[at]
    words = [typed.words, name.words, typed.words.reversed(), name.words][at % 4]
    (member, Spelled { ..name, words })
  })

  check_order(renames, typed, today)
  for (_, name) in renames { check_order(renames, name, today) }
}

// The rows are repeated, so that the matcher has the 256 names that its fast code needs.
test "scoring each name by itself gives the order that the matcher does" (
  renames: Renames,
  drawn: Spelled,
) {
  names = renames.map(((_, name)) => name.text()) + ["Quay 20 " + "and sons ".repeat(60)]
  rows = numbered(260, at => {
    ("M{at}", names[at % names.size], samples.between("2010-01-01", ""))
  })

  whole = Index.new(Dimension.of(rows), nth_day(0))
  shared_out = Index.new(Dimension.of(rows), nth_day(0), slice_work: 1)
  expect shared_out.workload.plan("a") is :in_slices(_) and whole.workload.plan("a") is :at_once
  for typed in ["", "\u{301}", "2", "as", drawn.text()] {
    expect members_found(shared_out, typed) == members_found(whole, typed)
  }
}

type Marks = List<(u8, u8)> where it.size <= 3

// Each pair chooses a place and a mark.
fn with_marks(text: Str, marks: Marks) -> Text {
  var chars = text.char_list()
  for (place, choice) in marks {
    chars.insert(place % (chars.size + 1), samples.marks[choice % samples.marks.size])
  }

  chars.map(char => "{char}").join("")
}

fn unmarked(chars: [Char]) -> List<Char> { chars.filter(char => not samples.marks.has(char)) }

fn letters_picked_out(typed: Str, name: Str) -> List<Char> {
  match_offsets(typed, name).filter_map(offset => name[offset..].char_list().first())
}

// Returns all that can be seen of each hit.
fn seen_of(
  rows: [Version],
  typed: Str,
  today: Int,
) -> List<(Text, List<Char>, List<Char>, Interval?)> {
  index = Index.new(Dimension.of(copy rows), nth_day(today))
  find(index, typed).map(member => {
    hit = Hit(index, member, typed)
    beneath = hit.other?.name else ""
    picked_out = letters_picked_out(typed, hit.current.name) + letters_picked_out(typed, beneath)
    (copy hit.current.key, unmarked(beneath.char_list()), picked_out, hit.other?.used)
  })
}

// Half of the rows are given the typed name, so that a member often has it twice.
test "marks in the names and in what's typed change nothing that can be seen" (
  drawn: Renames,
  typed: Spelled,
  marks: [Marks; 13],
  today: samples.Offset,
) {
  rows = renamed(List.filled_by(drawn.size, at => (drawn[at].0, [typed, drawn[at].1][at % 2])))
  marked = List.filled_by(rows.size, at => Version {
    ..rows[at],
    name: with_marks(rows[at].name, marks[at]),
  })

  for text in ["", typed.text(), typed.text().first_chars(2)] {
    expect seen_of(marked, with_marks(text, marks[12]), today) == seen_of(rows, text, today)
  }
}

// The rows are searched twice, and the second time one member has what's typed as its id. The hits
// are told by their current versions' keys, which that doesn't change.
test "an id brings its member in just after the exact names, and moves nobody else" (
  renames: Renames,
  drawn: Spelled,
  today: samples.Offset,
) {
  rows = renamed(renames)
  by_name = Index.new(Dimension.of(rows), nth_day(today))
  owner = rows.first()?.member else return
  owner_key = Hit(by_name, member_of(by_name.dimension, owner), "").current.key
  for typed in [drawn] + renames.map(((_, name)) => name) {
    id = typed.text().trim_prefix(typed.spacing.around).trim_suffix(typed.spacing.around)
    with_id = rows.map(row => if row.member == owner { Version { ..row, member: id } } else { row })
    by_id = Index.new(Dimension.of(with_id), nth_day(today))

    var expected = keys_found(by_name, typed.text())
    exact = Set.of(renames.filter(((_, name)) => name.words == typed.words).map(named => named.0))
    if not exact.has(renames[0].0) {
      expected.retain(key => key != owner_key)
      expected.insert(exact.size, owner_key)
    }

    expect keys_found(by_id, typed.text()) == expected
  }
}

fn keys_found(index: Index, typed: Str) -> List<Text> {
  find(index, typed).map(member => copy Hit(index, member, typed).current.key)
}
