// Types a whole search at once, on a million slow names. Whatever those are like, that mustn't
// leave Enter or Esc waiting behind a search for each letter.
import ./analyst
import ./histories { company, million }
import ./key_codes { enter, escape, page_down }

fn type_at_once(search: Str) {
  analyst.type_ahead(million, "{search} 123456", 0s, enter, exit_code: 0, printed: "123456")
  analyst.type_ahead(million, search, 0s, escape, exit_code: 1)
}

fn main() {
  if analyst.skip_unless_optimized() { return }

  // With accents, and with characters that count as plain ones.
  histories.save_a_million(_ => "Société Générale d’Équipement et de Transport")
  type_at_once("societe generale d'equipement et de transport")

  // Long, but short enough for the matcher's fast code.
  histories.save_a_million(member => histories.title(member, word_count: 24))
  type_at_once("stainless steel water bottle")

  // A few that it's slow on, among many that it's fast on.
  histories.save_a_million(member => histories.title(member, if member % 4 == 0 { 48 } else { 3 }))
  type_at_once("stainless steel water bottle")

  // Page Down has to wait for the hits, and for the 11 that fit to be laid out.
  histories.save_a_million(_ => company)
  analyst.type_ahead(
    million,
    "Ромашка",
    0s,
    "{page_down}{page_down}{enter}",
    exit_code: 0,
    printed: "20",
  )
}
