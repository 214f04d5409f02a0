// The program's main job from start to finish, for the scripts that try it at each size.
import ./analyst
import ./histories
import ./key_codes { ctrl_u, left, tab }

// Finds the member with the number `wanted` by its first name and then by its id, and returns with
// one of its keys.
pub fn find_a_key(member_count: Int, wanted: Int) {
  histories.save_renamed(member_count)

  // Two steps back by version reach the start of the gap, and one more by day leaves it.
  steps: List<(Text, Text)> = [
    ("tools #{wanted}#", "was Acme Tools #{wanted}#, 2000-01-01 to 2004-12-31"),
    ("{tab.repeat(3)}{left}{left}", "No version of C{wanted} covers 2015-01-01."),
    ("{tab}{left}", "Key for C{wanted} on 2014-12-31: {wanted}3"),
    (ctrl_u, "Key for C0 on 2014-12-31: 03"),
    ("C{wanted}", "Key for C{wanted} on 2014-12-31: {wanted}3"),
  ]
  analyst.play(member_count, steps, printed: "{wanted}3")
}

// The same for a file whose times have decimals and zones.
pub fn find_a_timed_key(member_count: Int, wanted: Int) {
  histories.save_renamed(member_count, " 09:30:00.250000+02:00", "T07:30:00.25Z")
  steps: List<(Text, Text)> = [
    ("tools #{wanted}#", "#, 2000-01-01 07:30:00 until 2005-01-01 07:30:00"),
    ("{tab.repeat(3)}{left}{left}", "No version of C{wanted} covers 2015-01-01 07:30:00.25 UTC."),
    ("", "C{wanted} has 1 key at another time on this day."),
    ("{tab}{left}", "Key for C{wanted} on 2014-12-31 07:30:00.25 UTC: {wanted}3"),
  ]
  analyst.play(member_count, steps, printed: "{wanted}3")
}
