// Whatever a million names are like, keys that come faster than the screen can follow mustn't
// leave Enter or Esc waiting behind a search for each one.
import ./analyst
import ./histories { million }
import ./key_codes { enter, escape }

fn type_at_once(search: Str) {
  analyst.type_ahead(million, "{search} 123456", 0s, enter, exit_code: 0, printed: "123456")
  analyst.type_ahead(million, search, 0s, escape, exit_code: 1)
}

fn main() {
  if analyst.skip_unless_optimized() { return }

  // With accents, and with characters that count as plain ones.
  histories.save_a_million(_ => "Société Générale d’Équipement et de Transport")
  type_at_once("societe generale d'equipement et de transport")

  // Long, but short enough for the matcher's fast code.
  histories.save_a_million(member => histories.title(member, word_count: 24))
  type_at_once("stainless steel water bottle")

  // A few that it's slow on, among many that it's fast on.
  histories.save_a_million(member => histories.title(member, if member % 4 == 0 { 48 } else { 3 }))
  type_at_once("stainless steel water bottle")
}
