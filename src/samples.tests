// Helpers that the other tests share.
import time { Date }
import ./interval { Interval }

pub fn day(text: Str) -> Date { Date.parse(text) else panic("{text} isn't a date") }

// An empty `end` means that there's none.
pub fn between(start: Str, end: Str) -> Interval {
  Interval { start: day(start), end: if end.is_empty() { none } else { day(end) } }
}
