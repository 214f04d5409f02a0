# old-names

An analyst often remembers a customer, a store or a product by a name that it had years ago. old-names is a full-screen picker that loads the history of a warehouse dimension, finds a member by any name that it has had, or by its id, and gives you the surrogate key that was valid on a date, or at a time, that you choose.

## Finding a key
Suppose that you need the key that "Acme" had on 1 March 2016. Build the program, and start it on the sample file:

    stet release -o out/old-names
    out/old-names example/customers.csv --date 2016-03-01

Type `acme`. On a terminal of 80 columns and 18 rows, the screen then shows this:

```text
 Name  acme                                                      2 of 5 members
 Date  ← 2016-03-01 →  by  [day]  month  year  version
 ──────────────────────────────────────────────────────────────────────────────
 Zenith Group                                                            C-100
   was Acme Tools, 2009-03-01 to 2014-06-30
 Acme Bakery                                                             C-500


 ──────────────────────────────────────────────────────────────────────────────
 Versions
   2009-03-01 to 2014-06-30        Acme Tools                              1001
 ▶ 2014-07-01 to 2018-12-31        Acme Industries                         1005
   from 2020-01-01                 Zenith Group                            1009


 ──────────────────────────────────────────────────────────────────────────────
 Key for C-100 on 2016-03-01: 1005
 ↑↓ member  ←→ date  Tab step  Ctrl-Y copy  Enter return key  Esc quit
```

Each member is listed once, under its current name, with an old name that matched beneath it. Zenith Group is first, so it's selected, and the table marks its version that was valid on the date. Press Enter, and the program exits and prints that version's key:

    1005

Nothing but the key goes to standard output, so a script can use `key=$(out/old-names example/customers.csv)`. The exit code is 0 if a key was printed, 1 after Esc, 2 if the program can't start, and 130 after Ctrl-C.

| Key | What it does |
|-|-|
| Typing | Searches the names and the ids |
| ↑ ↓ | Selects a member |
| ← → | Moves the date, which starts as now or `--date`, and keeps any time of day |
| Tab | Changes that step: a day, a month, a year, or to just where a version starts or ends |
| Ctrl-Y | Copies the key. On Linux this needs wl-copy, xclip or xsel |
| Enter | Prints the key and exits, if there is one |
| Esc | Exits with no key |

## The file
The history is a UTF-8 CSV file with a header, and a row for each version in any order. Commas, semicolons, tabs or bars may separate the cells. Spaces of any kind around a cell are ignored, and so are any columns but these five:

| Column | To use another | What it holds |
|-|-|-|
| `surrogate_key` | `--key` | The version's key |
| `member_id` | `--member` | The member's id: the natural key that its versions share |
| `name` | `--name` | The member's name in that version |
| `valid_from` | `--from` | The first valid day or moment, as in 2020-01-31 or 2020-01-31 14:30:00 |
| `valid_to` | `--to` | The first day or moment that's **no longer** valid. Blank, or any time on 9999-12-31, means no end |

`\N`, and `NULL` in any mix of ASCII capitals and small letters, count as blank in a key, a member or an end date, but not in a name. A file with a blank key or member is refused. So is one in which two versions of a member overlap, and the message names both rows.

If your end dates are the last valid day, add `--inclusive-end`. For a file of dates, the screen always shows the last valid day.

**A file that was cut short inside its last cell can't be told from a whole one,** since CSV needn't end in a line break. It loads, and can give a shortened key or a version with no end. So check that an export finished before you use it.

**Quotes follow CSV's rules even in a file of tabs, so two stray ones can merge rows without a warning.** If one row has the name `"Big Acme` and the next has `Pipe 12"`, everything between those quotes is read as one name. The first row's key then loads with the second row's dates, and the second row's key is lost. So export with quoting turned on.

## Searching
A name matches if it has the letters of each typed word in order, whatever its case and accents. Members that match by neither a name nor their id are hidden. An *exact* name comes first. That's one which differs from what you typed only in case, accents, spacing or the forms of the characters below.

An id has to be typed whole and as the file writes it, so case and leading zeros count, though spaces at either end don't. Its member comes first, with the id picked out. But if what you typed is also an exact name, the members that have had that name come first. Surrogate keys aren't searched.

In a name, and in a search by name, these count as their plain forms, both for matching and for being exact:

| Characters | Count as |
|-|-|
| ‘, ’ and ʼ (U+2018, U+2019 and U+02BC) | `'` |
| “ and ” (U+201C and U+201D) | `"` |
| The hyphens and dashes U+2010 to U+2015, and the minus sign U+2212 | `-` |
| The full-width U+FF01 to U+FF5E, as in Ａｃｍｅ | Their ASCII twins |

Among exact names, those that have these characters in the forms that you typed come first. Other punctuation counts as it is. Names are shown as they're written, and ids and keys aren't converted.

The invisible *marks* U+00AD, U+061C, U+200E, U+200F, U+202A to U+202E and U+2066 to U+2069 are ignored anywhere in a name or a search by name. Around a cell or a typed id they're ignored as spaces are, but inside an id or a key they count.

## Times of day
A start, an end or `--date` may be a date, then a space or `T`, then HH:MM or HH:MM:SS. Seconds may have a point and one to nine decimals. A bare date is the midnight that begins its day.

A zone may follow the time, with or without one space: `Z`, `UTC`, or an offset such as +02, -0800 or +05:30. Such times are converted to UTC. Either every start and end has a zone or none has, apart from ends that mean no end. If the file has zones, a `--date` without one is in UTC. If it has none, a `--date` with one is refused.

A file's *grain* is the largest unit that all its starts and ends fall on, after any conversion to UTC: a day, a second, a tenth of a second, a hundredth and so on. With `--inclusive-end` a version lasts one grain longer, or a whole day longer if its end is a bare date. If the grain is a day, it's a file of dates, and only the day of `--date` counts. Any other is a timed file, which starts at the present second, in UTC if it has zones and otherwise in your time zone:

```text
 Versions
 ▶ 2010-01-01 08:00:00 until 2016-03-01 09:00:00  Acme                        1
   2016-03-01 09:00:00 until 2016-03-01 14:30:00  Birch                       2
   from 2016-03-01 14:30:00                       Cedar                       3
 ──────────────────────────────────────────────────────────────────────────────
 Key for C1 on 2016-03-01 00:00:00: 1
 C1 has 2 keys at other times on this day.
```

The time after "until" is the first that's no longer valid. The table leaves out fractions of a second, but they still count. If you only know the day, watch for that last line, and step by version to see each key.

**There's no grain of a minute or an hour, so `--inclusive-end` can leave a gap.** An end of 23:59 gains only a second, and so does an end of midnight at +02, which is 22:00 in UTC. If the next version starts a minute or a day after that end, no version covers the rest of that minute or day.

## Speed
A search takes far longer on names that have letters outside ASCII, or over 200 characters. These figures are for a million rows on four cores, and longer keys or ids add to the load and the memory:

| Names | Loading | Memory | One search |
|-|-|-|-|
| Short, in ASCII | 1 to 3 s | 400 to 600 MB | Up to about 0.2 s |
| French, of 35 characters | 2 s | 600 MB | About 0.5 s |
| Russian, of 55 characters | 3 to 4 s | 700 MB | 0.5 to 2 s |
| ASCII, of 230 characters | 4 to 5 s | 1 GB | 0.3 s if few match. If most do, 5 s for four words and 7 s for twenty |

In the last three, a search is shared among the cores, so on one it takes three or four times as long.

You needn't wait for a slow search. The list says "Searching…" until it's done, and each letter starts it again, so typing doesn't fall behind. Esc and Ctrl-C take under half a second on those files. A key that needs the hits, such as Enter, Ctrl-Y or ↓, waits for the rest of that one search, and then does just what it would have done if you had waited.

## What's proved
These hold for every input, whenever the program doesn't panic. The proofs take Stet's libraries at their word, including on what CSV and a date's text mean.

- **A file loads as it's written.** Given the separator that was found, each row below the header that isn't blank becomes one version. That has the row's key, member and name, less any spaces and marks around them, and is valid at just the moments that the row gives. No key is there twice, and no key or member is blank or null.
- **The rows are only refused for a fault that they have,** given that same separator. They're refused as overlapping exactly when two versions of a member share a moment, and the message then names two such rows.
- **A finished search lists no member twice.** Every name that a member has had is searched for that member, and typing a member's id always lists it. A hit has its member's current name, and any name beneath it is another of that member's that matches.
- **The hits are just the members that have had a matching name or have the typed id.** Those with an exact name come first, and the one with the id is next, unless it's among them. This rests on the matching library listing every name that matches and no other, which is only tested.
- **Only the right key is given.** The key that's on the answer line, copied or printed belongs to the selected member's version that's valid at the chosen moment. If there's none, the line says so, and nothing is copied or printed. A search that's under way is finished before a key is copied or accepted.
- **The screen points out other keys.** The line about them is drawn exactly when the selected member has a version that's valid on the chosen day, but not at the chosen moment.

## What's only tested
- The proofs are about the search text, the selected member and the moment as the program holds them. That those follow your keys, however fast you type, is only tested, and so are reading `--date`, the steps and the present time.
- Which names match, which are exact, and the rest of the order of the hits are tested against models on generated names. So are the characters that count as plain ones, the marks, and the dates beneath a hit.
- The drawing of the screen is tested, partly with random keys against a model. That includes how times are written, the number of other keys, and what fits on a small screen.
- Finding the separator is tested, and so is that you're shown either the screen or the reason that it can't open. The clipboard is tested against stand-ins for the desktop's programs.
- Scripts check that Enter, Esc and Ctrl-C act within 10 s, for a few searches of a million rows.

The files and programs that it may use are checked at run time, against the limits in package.stet.
