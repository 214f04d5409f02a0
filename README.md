# old-names

A full-screen picker that finds a member of a warehouse dimension by any name that it has had, and gives you the surrogate key that was valid on a date you choose.

```text
 Name  acme                                                      2 of 5 members
 Date  ← 2016-03-01 →  by  [day]  month  year  version
 ──────────────────────────────────────────────────────────────────────────────
 Zenith Group                                                            C-100
   was Acme Tools, 2009-03-01 to 2014-06-30
 Acme Bakery                                                             C-500
 ──────────────────────────────────────────────────────────────────────────────
 Versions
   2009-03-01 to 2014-06-30        Acme Tools                              1001
 ▶ 2014-07-01 to 2018-12-31        Acme Industries                         1005
   from 2020-01-01                 Zenith Group                            1009
 ──────────────────────────────────────────────────────────────────────────────
 Key for C-100 on 2016-03-01: 1005
```

## Running it
Build it with `stet release -o out/old-names`. Then:

    out/old-names example/customers.csv
    key=$(out/old-names example/customers.csv --date 2016-03-01)

| Key | What it does |
|-|-|
| Typing | Searches every name for those letters in order, ignoring case and accents |
| ↑ ↓ | Selects a member |
| ← → | Moves the date, which starts as today or `--date` |
| Tab | Changes that step: a day, a month, a year, or to where a version starts or ends |
| Ctrl-Y | Copies the key. On Linux this needs wl-copy, xclip or xsel |
| Enter | Prints the key and exits, if there is one |
| Esc | Exits with no key |

It exits with 0 if it printed a key, 1 after Esc, 2 if it can't start, and 130 after Ctrl-C.

## The file
It's UTF-8 CSV with a header and a row for each version, in any order. Commas, semicolons, tabs or bars may separate the cells, and other columns are ignored.

| Column | To use another | What it holds |
|-|-|-|
| `surrogate_key` | `--key` | The version's key |
| `member_id` | `--member` | The natural key that a member's versions share |
| `name` | `--name` | The member's name in that version |
| `valid_from` | `--from` | The first valid day, as in 2020-01-31 |
| `valid_to` | `--to` | The day **after** the last valid one. Blank, `NULL`, `\N` or 9999-12-31 means no end |

If your end dates are the last valid day, add `--inclusive-end`. The screen always shows the last valid day.

If two versions of a member overlap, the file is refused and both rows are named. A million rows load in about two seconds and 500 MB, and a keystroke then takes up to about 0.15 s.

## What's proved
These hold for the rows once they've been read from the file:
- They're refused as overlapping exactly when two rows of one member share a day, and the refusal holds two such rows. Otherwise every row is kept.
- The list of hits never has a member twice.
- The lookup gives a version of the selected member whose interval contains the chosen date, and gives none only if there's no such version.
- The key that Enter prints or Ctrl-Y copies is the key of such a version.

## What's only tested
Reading the CSV, including row numbers and the end-date conventions. Which members match, how they rank and which names a hit shows. What each keystroke does, and what's drawn, including the key on the screen and the wording of messages. The clipboard is tested against stand-ins for the desktop's programs.
