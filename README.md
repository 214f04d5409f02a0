# old-names

A full-screen picker that finds a member of a warehouse dimension by any name that it has had, or by its id, and gives you the surrogate key that was valid on a date, or at a time, that you choose.

```text
 Name  acme                                                      2 of 5 members
 Date  ← 2016-03-01 →  by  [day]  month  year  version
 ──────────────────────────────────────────────────────────────────────────────
 Zenith Group                                                            C-100
   was Acme Tools, 2009-03-01 to 2014-06-30
 Acme Bakery                                                             C-500
 ──────────────────────────────────────────────────────────────────────────────
 Versions
   2009-03-01 to 2014-06-30        Acme Tools                              1001
 ▶ 2014-07-01 to 2018-12-31        Acme Industries                         1005
   from 2020-01-01                 Zenith Group                            1009
 ──────────────────────────────────────────────────────────────────────────────
 Key for C-100 on 2016-03-01: 1005
```

## Running it
Build it with `stet release -o out/old-names`. Then:

    out/old-names example/customers.csv
    key=$(out/old-names example/customers.csv --date 2016-03-01)
    key=$(out/old-names export.csv --date "2016-03-01 14:30")

| Key | What it does |
|-|-|
| Typing | Searches every name for each word's letters in order, ignoring case and accents. An exact name, which differs only in those, in spacing or in the characters below, comes first. A member's id finds it too |
| ↑ ↓ | Selects a member |
| ← → | Moves the date, which starts as now or `--date`. It keeps any time of day |
| Tab | Changes that step: a day, a month, a year, or to just where a version starts or ends |
| Ctrl-Y | Copies the key. On Linux this needs wl-copy, xclip or xsel |
| Enter | Prints the key and exits, if there is one |
| Esc | Exits with no key |

In a name, and in a search by name, these count as their plain forms, both for matching and for being exact:

| Characters | Count as |
|-|-|
| ‘, ’ and ʼ (U+2018, U+2019 and U+02BC) | `'` |
| “ and ” (U+201C and U+201D) | `"` |
| The hyphens and dashes U+2010 to U+2015, and the minus sign U+2212 | `-` |
| The full-width U+FF01 to U+FF5E, as in Ａｃｍｅ | Their ASCII twins |

Among exact names, those that have these characters in the forms that you typed come first. Other punctuation counts as it is. Names are shown as they're written, and ids and keys aren't converted.

The invisible *marks* U+00AD, U+061C, U+200E, U+200F, U+202A to U+202E and U+2066 to U+2069 are ignored anywhere in a name or a search by name. Around a cell or a typed id they're ignored as spaces are, but inside an id or a key they count.

An id has to be typed whole and as the file writes it, so case and leading zeros count, though spaces at either end don't. Its member comes first, with the id picked out. But if what you typed is also an exact name, the members that have had that name come first. Surrogate keys aren't searched.

It exits with 0 if it printed a key, 1 after Esc, 2 if it can't start, and 130 after Ctrl-C.

## The file
It's UTF-8 CSV with a header and a row for each version, in any order. Commas, semicolons, tabs or bars may separate the cells, and other columns are ignored.

| Column | To use another | What it holds |
|-|-|-|
| `surrogate_key` | `--key` | The version's key |
| `member_id` | `--member` | The member's id: the natural key that its versions share |
| `name` | `--name` | The member's name in that version |
| `valid_from` | `--from` | The first valid day or moment, as in 2020-01-31 or 2020-01-31 14:30:00 |
| `valid_to` | `--to` | The first day or moment that's **no longer** valid. Blank, or any time on 9999-12-31, means no end |

`\N`, and `NULL` in any mix of ASCII capitals and small letters, count as blank in a key, a member or an end date, but not in a name. A file with a blank key or member is refused.

If your end dates are the last valid day, add `--inclusive-end`. For a file of dates, the screen always shows the last valid day.

**A file that was cut short inside its last cell can't be told from a whole one,** since CSV needn't end in a line break. It loads, and can give a shortened key or a version with no end. So check that an export finished before you use it.

If two versions of a member overlap, the file is refused and both rows are named.

## Speed
A search takes far longer on names that have letters outside ASCII, or over 200 characters. These figures are for a million rows on four cores, and longer keys or ids add to the load and the memory:

| Names | Loading | Memory | One search |
|-|-|-|-|
| Short, in ASCII | 1 to 3 s | 400 to 600 MB | Up to about 0.2 s |
| French, of 35 characters | 2 s | 600 MB | About 0.5 s |
| Russian, of 55 characters | 3 to 4 s | 700 MB | 0.5 to 2 s |
| ASCII, of 230 characters | 4 to 5 s | 1 GB | 0.3 s if few match. If most do, 5 s for four words and 7 s for twenty |

In the last three, a search is shared among the cores, so on one it takes three or four times as long.

You needn't wait for a slow search. The list says "Searching…" until it's done, and each letter starts it again, so typing doesn't fall behind. Esc and Ctrl-C take under half a second on those files. A key that needs the hits, such as Enter, Ctrl-Y or ↓, waits for the rest of that one search, and then does just what it would have done if you had waited.

## Times of day
A start, an end or `--date` may be a date, then a space or `T`, then HH:MM or HH:MM:SS. Seconds may have a point and one to nine decimals. A bare date is the midnight that begins its day.

A zone may follow the time, with or without one space: `Z`, `UTC`, or an offset such as +02, -0800 or +05:30. Such times are converted to UTC. Either every start and end has a zone or none has, apart from ends that mean no end. If the file has zones, a `--date` without one is in UTC. If it has none, a `--date` with one is refused.

A file's *grain* is the largest unit that all its starts and ends fall on: a day, a second, a tenth of a second, a hundredth and so on. With `--inclusive-end` a version lasts one grain longer, or a whole day longer if its end is a bare date. If the grain is a day, it's a file of dates, and only the day of `--date` counts. Any other is a timed file, which starts at the present second, in UTC if it has zones and otherwise in your time zone:

```text
 Versions
 ▶ 2010-01-01 08:00:00 until 2016-03-01 09:00:00  Acme                        1
   2016-03-01 09:00:00 until 2016-03-01 14:30:00  Birch                       2
   from 2016-03-01 14:30:00                       Cedar                       3
 ──────────────────────────────────────────────────────────────────────────────
 Key for C1 on 2016-03-01 00:00:00: 1
 C1 has 2 keys at other times on this day.
```

The time after "until" is the first that's no longer valid. The table leaves out fractions of a second, but they still count. If you only know the day, watch for that last line, and step by version to see each key.

**There's no grain of a minute or an hour, so `--inclusive-end` can leave a gap.** An end of 23:59 gains only a second, and so does an end of midnight at +02, which is 22:00 in UTC. If the next version starts a minute or a day after that end, no version covers the rest of that minute or day.

## What's proved
**Loading,** from the file's text, the separator that was found for it and the options:
- Each row below the header that isn't blank becomes one version, with that row's number, key, member and name. Those three are its cells as written, less only the spaces and marks around them. No row is dropped, and no key is there twice.
- No version has a key or a member that's blank, `\N`, or `NULL` however it's capitalized.
- A version is valid at just the moments that its row gives, to the last decimal and after any conversion to UTC, with or without `--inclusive-end`. A start or an end in any other form than those above never loads.
- The grain is the largest unit that all the starts and ends fall on. A file that loads has zones on all of them or on none, and one that's refused for mixing them has the first row of each kind named.
- Rows are refused as overlapping exactly when two of one member share a moment, and the message has the numbers of two such rows.
- Text with no fault is never refused. A row that's refused by its number really has a fault, and a column that's called missing really is.

**Searching,** once a search has finished:
- Every name that a member has had is searched for that member, and no other name is.
- The list of hits never has a member twice.
- If you type a member's id, with or without spaces or marks at its ends, that member is among the hits.
- In the hits that the search returns, an id adds or moves only its own member. If what you type is nobody's id, they're just the hits by name, in the same order.
- A hit has its member's current name. If what you type matches another of that member's names, which differs by more than marks, the hit has one of those too, and an exact one if there is one.
- A new search selects the first hit.

Two more rules rest on something that's only tested: that the matching library, extra/fuzzy, lists every name that matches and no other.
- The hits are just the members that have had a matching name, and the one whose id you typed.
- Members that have had an exact name come first. The one whose id you typed is next, unless it's among them.

**The key.** The *right key* is that of the selected member's version that's valid at the chosen moment.
- The answer line has the right key. It says "No version covers" exactly when the member has no such version.
- While a search is unfinished there are no hits, and so no key from an earlier one. Before a key is copied or accepted, any such search is finished and its first hit is selected.
- Only the right key is ever printed or copied. If there's none, nothing is.
- If the screen ends with a key accepted, that one line is printed and the exit code is 0. Otherwise no key is printed. Nothing else writes to standard output, apart from `--help` and the screen, which draws on the terminal instead.
- The table has only the selected member's versions. It includes the one that's valid at the chosen moment, if there is one, and marks no other. In a file of dates, the end that's shown is the last valid day.
- The line about other keys is drawn exactly when the selected member has a version that's valid at some time on the chosen day, but not at the chosen moment.
- The screen opens at the moment that `--date` was read as, or at that day's midnight in a file of dates. It doesn't open if `--date` has a zone and the file has none.

**Where the proofs stop.** They're about the search text, the selected member and the moment as the program holds them. That those follow your keys is only tested. On the screen, the proofs cover the text of the answer line, and which version a hit or a row of the table is drawn from, but not the drawing itself. They take the claims of Stet's libraries as given, including what CSV and a date's text mean, and they don't rule out a panic.

## What's only tested
- Finding the separator, the line number for malformed CSV, and the wording of other messages.
- That the screen opens once a file has loaded, and that you're shown the reason if it hasn't.
- Which names match what's typed, including that a name matches itself in any case and that all match when nothing is typed.
- Which names are exact, and that an exact name always matches.
- That the listed characters count as their plain forms, and that marks are ignored inside a name or a search. Generated names are found by their plain forms, and give the same hits with marks as without.
- That keys do the same however fast they come, and that a search which is done in steps orders its hits as any other does. Random keys at any point of a search are compared with searches that are over at once.
- That Enter, Esc and Ctrl-C act within 10 s, for a few searches of a million rows.
- The rest of the order of hits, including forms, accents, current names and the member with the id among exact ones, and of the names that could go beneath a hit. Generated names compare both with a model.
- The order of the table's rows, and the dates beneath a hit.
- Which keystroke does what, including that the search gets just what you typed, and that Enter doesn't exit without a key.
- That the list on the screen has each of the search's hits in its place, and that the key which Enter prints is the one that was last shown.
- Reading `--date`, how far a step moves the date, and what the time is now.
- How a time is written on the screen or in a message. Generated timed files compare the answer line, the number of other keys and what's refused with a model.
- Drawing: a hit's name and the line beneath it, the highlight, the letters or the id that's picked out, a row of the table, the wording and the number in the line about other keys, the message on the last line, and what fits on a small screen. Random keystrokes compare the hits, the date, the table, the answer line, the clipboard and Enter with a model.
- The clipboard, against stand-ins for the desktop's programs.

The files and programs that it may use are checked at run time, against the limits in package.stet.
