// Types at five keys a second, on a million names that aren't ASCII.
import ./analyst
import ./histories { company, million }
import ./key_codes { enter, page_down }

fn main() {
  if analyst.skip_unless_optimized() { return }

  histories.save_a_million(_ => company)
  analyst.type_ahead(million, "{company} 123456", 200ms, enter, exit_code: 0, printed: "123456")

  // Page Down has to wait for the hits, and for the 11 that fit to be laid out.
  analyst.type_ahead(
    million,
    "Ромашка",
    0s,
    "{page_down}{page_down}{enter}",
    exit_code: 0,
    printed: "20",
  )
}
