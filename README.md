# old-names

A full-screen picker that finds a member of a warehouse dimension by any name that it has had, or by its id, and gives you the surrogate key that was valid on a date, or at a time, that you choose.

```text
 Name  acme                                                      2 of 5 members
 Date  ← 2016-03-01 →  by  [day]  month  year  version
 ──────────────────────────────────────────────────────────────────────────────
 Zenith Group                                                            C-100
   was Acme Tools, 2009-03-01 to 2014-06-30
 Acme Bakery                                                             C-500
 ──────────────────────────────────────────────────────────────────────────────
 Versions
   2009-03-01 to 2014-06-30        Acme Tools                              1001
 ▶ 2014-07-01 to 2018-12-31        Acme Industries                         1005
   from 2020-01-01                 Zenith Group                            1009
 ──────────────────────────────────────────────────────────────────────────────
 Key for C-100 on 2016-03-01: 1005
```

## Running it
Build it with `stet release -o out/old-names`. Then:

    out/old-names example/customers.csv
    key=$(out/old-names example/customers.csv --date 2016-03-01)
    key=$(out/old-names export.csv --date "2016-03-01 14:30")

| Key | What it does |
|-|-|
| Typing | Searches every name for each word's letters in order, ignoring case and accents. An exact name, which differs only in those or in spacing, comes first. A member's id finds it too |
| ↑ ↓ | Selects a member |
| ← → | Moves the date, which starts as now or `--date`. It keeps any time of day |
| Tab | Changes that step: a day, a month, a year, or to just where a version starts or ends |
| Ctrl-Y | Copies the key. On Linux this needs wl-copy, xclip or xsel |
| Enter | Prints the key and exits, if there is one |
| Esc | Exits with no key |

An id has to be typed whole and as the file writes it, so case and leading zeros count, though spaces at either end don't. Its member comes first, with the id picked out. But if what you typed is also an exact name, the members that have had that name come first. Surrogate keys aren't searched.

It exits with 0 if it printed a key, 1 after Esc, 2 if it can't start, and 130 after Ctrl-C.

## The file
It's UTF-8 CSV with a header and a row for each version, in any order. Commas, semicolons, tabs or bars may separate the cells, and other columns are ignored.

| Column | To use another | What it holds |
|-|-|-|
| `surrogate_key` | `--key` | The version's key |
| `member_id` | `--member` | The member's id: the natural key that its versions share |
| `name` | `--name` | The member's name in that version |
| `valid_from` | `--from` | The first valid day or moment, as in 2020-01-31 or 2020-01-31 14:30:00 |
| `valid_to` | `--to` | The first day or moment that's **no longer** valid. Blank, or any time on 9999-12-31, means no end |

`NULL`, `null` and `\N` count as blank in a key, a member or an end date, but not in a name. A file with a blank key or member is refused.

If your end dates are the last valid day, add `--inclusive-end`. For a file of dates, the screen always shows the last valid day.

**A file that was cut short inside its last cell can't be told from a whole one,** since CSV needn't end in a line break. It loads, and can give a shortened key or a version with no end. So check that an export finished before you use it.

If two versions of a member overlap, the file is refused and both rows are named. A million rows, with or without times, load in two or three seconds and up to about 600 MB. A keystroke then takes up to about 0.2 s, or 0.7 s if most names have letters outside ASCII.

## Times of day
A start, an end or `--date` may be a date, then a space or `T`, then HH:MM or HH:MM:SS. Seconds may have a point and one to nine decimals. A bare date is the midnight that begins its day.

A zone may follow the time, with or without one space: `Z`, `UTC`, or an offset such as +02, -0800 or +05:30. Such times are converted to UTC. Either every start and end has a zone or none has, apart from ends that mean no end. If the file has zones, a `--date` without one is in UTC. If it has none, a `--date` with one is refused.

A file's *grain* is the largest unit that all its starts and ends fall on: a day, a second, a tenth of a second, a hundredth and so on. With `--inclusive-end` a version lasts one grain longer, or a whole day longer if its end is a bare date. If the grain is a day, it's a file of dates, and only the day of `--date` counts. Any other is a timed file, which starts at the present second, in UTC if it has zones and otherwise in your time zone:

```text
 Versions
 ▶ 2010-01-01 08:00:00 until 2016-03-01 09:00:00  Acme                        1
   2016-03-01 09:00:00 until 2016-03-01 14:30:00  Birch                       2
   from 2016-03-01 14:30:00                       Cedar                       3
 ──────────────────────────────────────────────────────────────────────────────
 Key for C1 on 2016-03-01 00:00:00: 1
 C1 has 2 keys at other times on this day.
```

The time after "until" is the first that's no longer valid. The table leaves out fractions of a second, but they still count. If you only know the day, watch for that last line, and step by version to see each key.

**There's no grain of a minute or an hour, so `--inclusive-end` can leave a gap.** An end of 23:59 gains only a second, and so does an end of midnight at +02, which is 22:00 in UTC. If the next version starts a minute or a day after that end, no version covers the rest of that minute or day.

## What's proved
**Loading,** from the file's text, the separator that was found for it and the options:
- Each row below the header that isn't blank becomes one version, with that row's number, key, member and name. Those three are its cells as written, less only the spaces around them. No row is dropped, and no key is there twice.
- No version has a key or a member that's blank, `NULL`, `null` or `\N`.
- A version is valid at just the moments that its row gives, to the last decimal and after any conversion to UTC, with or without `--inclusive-end`. A start or an end in any other form than those above never loads.
- The grain is the largest unit that all the starts and ends fall on. A file that loads has zones on all of them or on none, and one that's refused for mixing them has the first row of each kind named.
- Rows are refused as overlapping exactly when two of one member share a moment, and the message has the numbers of two such rows.
- Text with no fault is never refused. A row that's refused by its number really has a fault, and a column that's called missing really is.

**Searching:**
- Every name that a member has had is in the index under that member, and no other name is.
- The list of hits never has a member twice.
- If what's typed, less the spaces at its ends, is the id in some row, that row's member is among the hits.
- An id adds or moves only its own member. If what's typed is nobody's id, the hits are just those of the search by name, in the same order.
- The hits are just the members that have had a name which matches what's typed, and any whose id it is. This holds if extra/fuzzy's ranking has just the names that it gives a score, and that is only tested.
- On that same condition, the members that have had an exact name come before all the other hits, no other comes before the member whose id is typed, and typing selects the first hit. Telling whether a name is exact is only tested.
- A hit is given its member's current name. It's also given another of that member's names that matches, whenever something is typed and there's such a name. That one is exact if any such name is.

**The key:**
- The answer line has the key of a version of the selected member whose interval contains the chosen moment. It says "No version covers" exactly when that member has none.
- The table has only that member's versions. It includes one that covers the moment, if there is one, and marks only those that do. In a file of dates, the end that's written for an interval is its last valid day.
- The line about other keys is drawn exactly when the selected member has a version that's valid at some time on the chosen day, but not at the chosen moment. The number in it is only tested.
- The screen opens at the moment that `--date` was read as, or at its midnight if the grain is a day. It doesn't open if that has a zone and the file has none.
- The key that's printed or copied is the key of such a version. With none, Enter doesn't exit and nothing is copied.
- If the screen ends with a key accepted, that one line is printed and the exit code is 0. Otherwise no key is printed. Nothing else writes to standard output, apart from `--help` and the screen, which only draws while the terminal has taken its place.

The proofs take the claims of Stet's libraries as given, including what CSV and a date's text mean. They don't rule out a panic. On the screen they stop at the text of the answer line, and at the version that a hit or a row of the table is drawn from.

## What's only tested
- Finding the separator, the line number for malformed CSV, and the wording of other messages.
- That the screen opens once a file has loaded, and that you're shown the reason if it hasn't.
- Which names match what's typed, including that a name matches itself in any case and that all match when nothing is typed.
- Which names are exact, and that an exact name always matches.
- The rest of the order of hits, including accents, current names and the member with the id among exact ones, and of the names that could go beneath a hit. Generated names compare both with a model.
- The order of the table's rows, and the dates beneath a hit.
- Which keystroke does what, how far a step moves the date, and what the time is now.
- How a time is written on the screen or in a message. Generated timed files compare the answer line, the number of other keys and what's refused with a model.
- Drawing: a hit's name and the line beneath it, the highlight, the letters or the id that's picked out, a row of the table, the wording of the line about other keys, the message on the last line, and what fits on a small screen. Random keystrokes compare the hits, the date, the table, the answer line, the clipboard and Enter with a model.
- The clipboard, against stand-ins for the desktop's programs.

The files and programs that it may use are checked at run time, against the limits in package.stet.
