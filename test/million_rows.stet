// Runs the built program on a million rows of each kind, which takes an optimized build seconds.
import ./analyst

fn main() {
  if analyst.skip_unless_optimized() { return }

  analyst.find_a_key(member_count: 250_000, wanted: 123_456)
  analyst.find_a_timed_key(member_count: 250_000, wanted: 123_456)
}
