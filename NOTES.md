# Notes

## Open questions about the spec
None.

## Rules that must always hold
1. I see a member at most once in the results, however many of its versions match.
2. The key that I'm shown, copy or get back belongs to a version of the selected member that's valid at the chosen moment, to the last decimal.
3. If no version covers the moment, I'm told so, and I get no key. If one does, I get its key.
4. A history in which two versions of a member share a moment never loads, and I'm told both rows. One without such a pair is never refused as overlapping.
5. I can find a member by any name that it has had, and the hit shows its current name.
6. If I type a name that just one member has ever had exactly, that member is selected.
7. I'm never given a key that the file leaves blank or null, however that's capitalized, and any other comes back just as it's written, less the spaces and invisible marks around it.
8. I'm told of other keys on the day shown exactly when the selected member has some.
9. A file with no times is read, shown and answered by whole days.
10. If I type a member's id, that member is among the hits.
11. If what I type is nobody's id, the hits and their order depend on the names alone.
12. I can find a member, as an exact name, by typing the plain form of any name that it has had.
13. However fast I type, Enter and Ctrl-Y give the key that they'd give if I had waited for the screen after each key.

## Other rules
- Rows are numbered as in a spreadsheet, so blank rows count, and a line break inside a cell doesn't. Malformed CSV is reported by line.
- Loading stops at the first problem. Of several overlaps, that's the one that begins earliest. With `--inclusive-end`, a row that only runs backward because a later row makes the grain finer is found after the other rows' problems.
- A surrogate key is text. One that's repeated or has a control character is refused. A direction mark inside it counts as one.
- A blank start date is refused, and so is an interval that runs backward. A blank name is allowed.
- A start or an end may have a time of day, and then a zone. `T`, `Z` and `UTC` are in capitals, and an offset goes up to 23:59. A time that's outside the years 0 to 9999 in UTC is refused.
- An end on 9999-12-31 means no end, but its time and zone still have to be well formed.
- Either every start and end has a zone or none has, apart from those that mean no end. A bare date has none.
- The grain is found after times are converted to UTC, so a file of midnights at +02 is a timed file. A file of midnights in UTC is shown as dates, and starts on today in the user's time zone.
- With `--inclusive-end`, a version lasts one grain longer, or a day longer if its end is a bare date. It runs backward if it still ends before it starts.
- A `--date` with a zone is refused for a file that has none, even one of dates or with no rows.
- A version that's never valid, as when a row was replaced at the moment it was made, loads. Its name can be found, but it overlaps nothing and its key is never returned.
- Spaces of any kind and invisible marks around a cell are ignored, though a quoted cell has to have them inside its quotes. Rows that have nothing else are ignored, and so is the ASCII case of a heading. A heading that's repeated is refused.
- The history can't come from standard input, and the program won't start unless that's the terminal. `old-names <(command)` works.
- A member's current name is the one that's valid now. Failing that it's the latest to have started, or the first if none has. A version that's never valid only counts if the member has no other kind. The current name doesn't follow the chosen moment.
- Members that match by neither a name nor their id are hidden, so that Enter can't return the key of one.
- All the typed words have to match within one name. Any kind of space separates them, and spaces and marks alone count as nothing typed. With nothing typed, members are in alphabetical order.
- A name is exact if it differs from what's typed only in case, accents, spacing or the forms of the characters that README.md lists. Case and accents are just what the search ignores. Spacing is the spaces at either end, and the kind and number of those between two words. The order of the words and any other punctuation count. With nothing typed, no name is exact.
- A member ranks by its best name, whether current, past or planned. Exact names come before all others. Among those, one that has each of the listed characters in the form that was typed comes first, whatever its case. Within each of those two groups, one whose accents agree with what's typed comes first, and then a current one. After that, and among the rest, the better match comes first, then the name whose plain form is shorter, and then a current one.
- An id only matches whole and as the file writes it, including its case, its leading zeros and any spaces or marks inside it. Surrogate keys aren't searched.
- The member whose id is typed comes after all those that have had an exact name, and before the other hits, which keep their order. If it has had an exact name itself, it keeps its place among those.
- That member's id is picked out as matched letters are, even if one of its names matches too. An id that's too long for its 24 columns is cut short as usual.
- A hit shows the best of its other matching names by those same rules, even if the current name matches too. A name that starts after now is shown as "will be".
- Two names of a member that differ only in their invisible marks count as one, so neither is shown beneath the other.
- The name beneath a hit is dated by the latest stretch of versions that had it, including any gaps between them. A version that's never valid only counts if the name has no other kind.
- Typing selects the best hit and leaves the moment alone.
- While a slow search runs, the list says "Searching…", no member is selected and the mouse does nothing. Another letter starts it again. That, Esc and Ctrl-C wait only for the part that's under way, though that's all of it if nearly all the names are ASCII of up to 200 characters. Enter, Ctrl-Y, ↓, Page Down and a step by version wait until it's finished, and so does any key after those.
- A step by day, month or year keeps the time. One into a shorter month lands on its last day. A step with nowhere to go does nothing.
- "Now" is the whole second at which the program starts. It's in UTC for a timed file with zones, and otherwise in the user's time zone. If the grain is a day, only its date counts.
- The table and the line beneath a hit drop a time's fraction, and don't round it. In a timed file, a name beneath a hit is cut short to leave room for its times.
- The other keys on the day shown are those of the member's versions that are valid at some time on that day, but not at the chosen moment. In a timed file their line is left blank if there are none, so that nothing jumps.
- The table of versions is left out on a screen of fewer than 18 rows. With fewer than 10, a timed file also loses the rule above the answer.
- With five rows or fewer, or a long key on a very small screen, the answer line is hidden or cut short, and so is the line under it. Enter still returns the key.
