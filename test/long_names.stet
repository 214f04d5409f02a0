// Types at five keys a second, on a million names of about 230 characters.
import ./analyst
import ./histories { million }
import ./key_codes { ctrl_c, enter }

fn main() {
  if analyst.skip_unless_optimized() { return }

  histories.save_a_million(member => histories.title(member, word_count: 36))
  analyst.type_ahead(
    million,
    "stainless steel water bottle 123456",
    200ms,
    enter,
    exit_code: 0,
    printed: "123456",
  )
  analyst.type_ahead(million, "stainless steel water", 200ms, ctrl_c, exit_code: 130)
}
