// Runs the built program on a million rows of each kind, which takes an optimized build seconds.
import io
import ./analyst

fn main() {
  // A development build checks all of an IdMap each time that a value is added, so it would need a
  // quarter of an hour. It's the one kind of build that has no .needs file beside it.
  program = Env.get("PROGRAM") else panic("PROGRAM isn't set")
  if not io.exists("{program}.needs") {
    skip_file = Env.get("SKIP_FILE") else panic("SKIP_FILE isn't set")
    return io.save("{skip_file}", "it needs the optimized build that --thorough makes")
  }

  analyst.find_a_key(member_count: 250_000, wanted: 123_456)
  analyst.find_a_timed_key(member_count: 250_000, wanted: 123_456)
}
