// Runs the built program on 4,000 rows, which any kind of build loads at once.
import ./finding_keys

fn main() {
  finding_keys.find_a_key(member_count: 1000, wanted: 456)
  finding_keys.find_a_timed_key(member_count: 1000, wanted: 456)
}
