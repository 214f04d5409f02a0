// Runs the built program on a million rows of each kind, which takes an optimized build seconds.
import ./analyst
import ./finding_keys

fn main() {
  if analyst.skip_unless_optimized() { return }

  finding_keys.find_a_key(member_count: 250_000, wanted: 123_456)
  finding_keys.find_a_timed_key(member_count: 250_000, wanted: 123_456)
}
