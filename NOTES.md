# Notes

## Open questions about the spec
None.

## Rules that must always hold
1. I see a member at most once in the results, however many of its versions match.
2. The key that I'm shown, copy or get back belongs to a version of the selected member that's valid at the chosen moment, to the last decimal.
3. If no version covers the moment, I'm told so, and I get no key. If one does, I get its key.
4. A history in which two versions of a member share a moment never loads, and I'm told both rows. One without such a pair is never refused as overlapping.
5. I can find a member by any name that it has had, and the hit shows its current name.
6. If I type a name that just one member has ever had exactly, that member is selected.
7. I'm never given a key that the file leaves blank or null, however that's capitalized, and any other comes back just as it's written, less the spaces and invisible marks around it.
8. I'm told of other keys on the day shown exactly when the selected member has some.
9. A file with no times is read, shown and answered by whole days.
10. If I type a member's id, that member is among the hits.
11. If what I type is nobody's id, the hits and their order depend on the names alone.
12. I can find a member, as an exact name, by typing the plain form of any name that it has had.
13. However fast I type, Enter and Ctrl-Y give the key that they'd give if I had waited for the screen after each key.

## Other rules
These are the rules that neither SPEC.md nor README.md gives.

### Loading
- The history can't come from standard input, and the program won't start unless that's the terminal. `old-names <(command)` works.
- Loading stops at the first problem. Of several overlaps, that's the one that begins earliest. With `--inclusive-end`, a row that only runs backward because a later row makes the grain finer is found after the other rows' problems.
- A message numbers rows as a spreadsheet does, so blank rows count, and a line break inside a cell doesn't. Malformed CSV is reported by line.
- A row of nothing but spaces and marks is ignored, and so is the ASCII case of a heading. A heading that's repeated is refused. A quoted cell has to have any spaces or marks inside its quotes.
- A surrogate key is text. One that's repeated, or has a control character or a direction mark inside it, is refused. A name may be blank, but a start may not.
- In a time, `T`, `Z` and `UTC` are in capitals, an offset goes up to 23:59, and the year in UTC is from 0 to 9999. An end on 9999-12-31 has to be well formed too. A bare date counts as having no zone.
- A version that ends before it starts, even after `--inclusive-end` has lengthened it, is refused. One that ends just as it starts is *never valid*. It loads and its name can be found, but it overlaps nothing and its key is never returned.

### Searching
- All the typed words have to match within one name. Any kind of space separates them. Spaces and marks alone count as nothing typed, and then no name is exact and members are in alphabetical order.
- The spacing that an exact name may differ in is the spaces at either end, and the kind and number of those between two words. The order of the words counts.
- A member ranks by its best name, whether current, past or planned. Exact names that tie on their forms go by whether their accents agree with what's typed, and then a current one comes first. After that, and among the rest, the better match comes first, then the name whose plain form is shorter, and then a current one. A member that has had its own id as an exact name keeps its place among those.
- A member's current name is the one that's valid now, whatever the chosen moment. Failing that it's the latest to have started, or the first if none has. A version that's never valid only counts if the member has no other kind.
- Beneath a hit is the best of the member's other matching names, even if the current name matches too. Two names that differ only in their marks count as one. A name that starts after now is shown as "will be".
- That name is dated by the latest stretch of versions that had it, including any gaps between them. A version that's never valid only counts if the name has no other kind.
- Typing selects the best hit and leaves the moment alone.
- During a slow search no member is selected, and the mouse does nothing. A letter, Esc and Ctrl-C wait only for the slice of it that's under way, though that's all of it if nearly all the names are ASCII of up to 200 characters. Page Down and a step by version need the hits, and any key waits its turn behind one that does.

### The moment and the screen
- "Now" is the whole second at which the program starts. In a file of dates it's today in the user's time zone, even if the file has zones.
- A step into a shorter month lands on its last day. A step with nowhere to go does nothing.
- The other keys on the day shown are those of the member's versions that are valid at some time on that day, but not at the chosen moment. In a timed file their line is left blank if there are none, so that nothing jumps.
- A hit's id is cut short at 24 columns, and a typed one is picked out even if a name matches too. In a timed file, the name beneath a hit is cut short to leave room for its times. Those times and the table's drop a fraction without rounding it.
- A screen of fewer than 18 rows has no table of versions. With fewer than 10, a timed file also loses the rule above the answer. With five or fewer, or a long key on a very small screen, the answer line and the one under it are hidden or cut short, but Enter still returns the key.
