// Types at five keys a second on a million slow names, so that each letter cuts short a search
// that's under way.
import ./analyst
import ./histories { company, million }
import ./key_codes { ctrl_c, enter }

const pause = 200ms

fn find_by_number(search: Str) {
  analyst.type_ahead(million, "{search} 123456", pause, enter, exit_code: 0, printed: "123456")
}

fn main() {
  if analyst.skip_unless_optimized() { return }

  // Of about 230 characters.
  histories.save_a_million(member => histories.title(member, word_count: 36))
  find_by_number("stainless steel water bottle")
  analyst.type_ahead(million, "stainless steel water", pause, ctrl_c, exit_code: 130)

  // With no letter in ASCII.
  histories.save_a_million(_ => company)
  find_by_number(company)
}
