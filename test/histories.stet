// Makes the history.csv that a script gives the program.
import io
import random

const header: Text = "surrogate_key,member_id,name,valid_from,valid_to\n"

// Saves four rows for each member, the newest first. Each was renamed in 2005 and 2010, and has a
// gap in 2015. `starts_at` follows each start date, and `ends_at` each end date.
pub fn save_renamed(member_count: Int, starts_at: Str = "", ends_at: Str = "") {
  var text = copy header
  for member in 0..member_count {
    text.add("{member}4,C{member},Zenith Group #{member}#,2016-01-01{starts_at},\n")
    for (digit, name, start, end) in [
      (3, "Blue Harbor", "2010-01-01", "2015-01-01"),
      (2, "Acme Industries", "2005-01-01", "2010-01-01"),
      (1, "Acme Tools", "2000-01-01", "2005-01-01"),
    ] {
      text.add("{member}{digit},C{member},{name} #{member}#,{start}{starts_at},{end}{ends_at}\n")
    }
  }

  io.save("history.csv", text)
}

pub const million = 1_000_000

// Saves a million members. Each has its number as its key, and at the end of its name.
pub fn save_a_million(name_of: fn(Int) -> Text) {
  var text = copy header
  for member in 0..million {
    text.add("{member},C{member},{name_of(member)} {member},2010-01-01,\n")
  }

  io.save("history.csv", text, durable: false)
}

const title_words = "Stainless Steel Insulated Water Bottle Straw Lid Double Wall Vacuum Flask Cold Hot Leak Proof Travel School Office Large Black".words()
  .map(word => copy word)

// Returns a product's title. Member 123456 is always a stainless steel water bottle.
pub fn title(member: Int, word_count: Int) -> Text {
  var rng = random.new(u64(member))
  List
    .filled_by(word_count, at => {
      copy title_words[if member == 123_456 and at < 5 { at } else { rng.below(title_words.size) }]
    })
    .join(" ")
}

// Most companies' names begin with their legal form. This is a Russian one.
pub const company = "Общество с ограниченной ответственностью Ромашка"
