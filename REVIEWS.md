# Reviews

## 2027-01-07, of 3c5b23c
One bug, which is about speed. I found no panic, and no key or hit that the rules forbid.

### What I tried
All but the last ran a release build on a real terminal.
- **Ids:** case, zeros, spaces, pastes, UUIDs, and ids that are also names.
- **Keys:** bursts with keys before and after Enter, undo, paging, the mouse, resizing, Ctrl-Z, and screens down to 1 by 1.
- **Files:** links, slow pipes, and one that's replaced while in use, cut short or there twice. CRLF, a BOM, tabs, other encodings, stray quotes and control characters.
- **Times:** 14 settings of TZ, the calendar's ends, a leap day, and `--inclusive-end` with times and zones.
- **The clipboard:** stand-ins that fail, are slow, print or stay running.
- **A million rows:** a million members, one member, one shared name, and Latin, Russian, Vietnamese and Korean names.
- **Names:** each character up to U+2FFFF, composed and decomposed and in both cases, typed against each other form. All matched and were exact.

### Bug: typing a name with letters outside ASCII can take minutes on a million rows
**Input.** Companies whose names begin with the same legal form. This is the Russian for "limited liability company":

    python3 -c 'print("surrogate_key,member_id,name,valid_from,valid_to")
    for i in range(10**6): print(f"{i},C{i},Общество с ограниченной ответственностью Ромашка {i},2010-01-01,")' > big.csv

Type `Общество с ограниченной ответственностью Ромашка 123456` at five keys a second, which takes 11 s, and press Enter.

**The right answer.** The screen keeps up, or nearly, and 123456 is printed within seconds. README.md says that on a million rows a keystroke takes up to about "0.7 s if most names have letters outside ASCII".

**What it did.** It printed 123456 after 137 s, over two minutes after the last key. A single keystroke took 3.1 s. Pasting the whole name finds it in 3.3 s.

| A million names, each followed by its number | One keystroke, just before the number | Typing it all, until the key is printed |
|-|-|-|
| Общество с ограниченной ответственностью Ромашка | 3.1 s | 137 s |
| The same in ASCII letters | 0.4 s | 14 s |
| Société Générale de Transport | 1.1 s | 34 s |
| The same without accents | 0.2 s | 7 s, as fast as it was typed |

Varied names are slow too. With names of four to nine random words, a keystroke took up to 1.7 s in Russian, 1.9 s in Vietnamese and 2.4 s in Korean, against 0.2 s in English.

### For the owner to decide
These follow README.md or NOTES.md, so they aren't counted as bugs, but each could hurt. Rows are key, member, name, start and end.
1. **An id can give another member's key.** With `1,101,North,2010-01-01,` and `2,205,101,2010-01-01,2012-01-01` and `3,205,South,2012-01-01,`, typing 101 and Enter prints 3, which is member 205's. This is the open question in NOTES.md. It also happens if both have the name: with `1,X9,Acme,2010-01-01,` and `2,ACME,Acme,2011-01-01,`, typing ACME prints 1, though rule 6 doesn't apply there.
2. **Midnights west of UTC give the day before's key.** With `1,C1,Acme,2010-01-01 00:00-05,2014-07-01 00:00-05` and `2,C1,Birch,2014-07-01 00:00-05,`, `--date 2014-07-01` prints 1, though the file starts key 2 on that date. The screen does say UTC, and that there's another key on the day.
3. **A null in another case is a value.** The key `Null` is printed with exit code 0. Unrelated rows whose member is `Null` become one member, so searching for one can give the other's key.
4. **The dates beneath a hit can mislead.** A member that was Acme from 2000 to 2004, in 2010 and in 2014, and Birch from 2005 to 2009, has "was Acme, 2010-01-01 to 2014-12-31". One that was Acme and will be again has only "will be Acme". The table is right in both.
5. **Enter can return a key that isn't shown.** At 80 by 7, a key of 64 characters is hidden altogether. At 80 by 5, a timed file loses its line about other keys.

The two gaps that the owner has already accepted are as README.md describes them. A file that's cut inside its last cell gives a shortened key or a version with no end, and `--inclusive-end` leaves a gap after 23:59 or midnight at +02.

## 2027-01-07, second review, of a5c777c
One more bug, also about speed. I found no panic, and no key or hit that the rules forbid.

### What I tried
All of it ran the program from `stet build` on a pseudo-terminal.
- **Against a model of my own:** 120 generated files of 30 or 400 members, with each separator, times, zones, gaps and `--inclusive-end`. On about 4,200 screens, the number of hits, exact names coming first, the key and the number of other keys all agreed.
- **The command line:** options in any order and repeated, odd file names, one column used for two, a full or closed output, and the program piped into itself.
- **The terminal:** typing while it loads, the mouse or a paste just after Enter, bad UTF-8, signals, a hangup, narrow screens, and whether the selected hit stays in view. Copying twice inside `$(…)`.
- **Text:** 20 invisible or control characters inside ids and names, Hindi, Thai, Japanese and emoji, and very long ids in the message about an overlap.
- **A million rows:** long names, hashes as keys, 45 columns, and members with very many versions.

### Bug: typing can take minutes on a million long names, even in plain ASCII
**Input.** A product dimension whose names are listing titles of about 230 characters:

    python3 -c 'import random; random.seed(1)
    words = "Stainless Steel Insulated Water Bottle Straw Lid Double Wall Vacuum Flask Cold Hot Leak Proof Travel School Office Large Black".split()
    print("surrogate_key,member_id,name,valid_from,valid_to")
    for i in range(10**6): print(i, f"P{i}", " ".join(random.choices(words, k=36)) + f" {i}", "2010-01-01", "", sep=",")' > big.csv

Type `stainless steel water bottle 123456` at five keys a second, which takes 7 s, and press Enter.

**The right answer.** The screen keeps up, or nearly, and 123456 is printed within seconds. README.md says that on a million rows a keystroke takes "up to about 0.2 s", and makes no exception for long names.

**What it did.** It printed 123456 after 284 s. The last letter of "bottle" alone took 16 to 18 s. Pasting the whole text finds the member in 0.1 s.

| Words in a name (`k`) | Characters, about | The last letter of "bottle" | Typing it all, until the key is printed |
|-|-|-|-|
| 36 | 230 | 16 to 18 s | 284 s |
| 24 | 160 | 2 s | 44 s |
| 12 | 80 | 0.2 s | not timed |

A small vocabulary isn't needed: with names of about the same length from 5,000 made-up words, a keystroke took up to 10 s. The first review's bug needs letters outside ASCII, so a fix for that one should be tried on this file too.

### For the owner to decide
I don't count these as bugs, but each could hurt. Rows are key, member, name, start and end.
1. **A curly apostrophe or a long dash hides a member.** With `1,C1,O’Brien Ltd,2010-01-01,` and `2,C2,Tom O'Brien Ltd,2010-01-01,`, typing O'Brien Ltd on a plain keyboard finds only C2, and Enter prints 2. Likewise "Acme - North" doesn't find "Acme – North", and "acme" doesn't find the full-width "Ａｃｍｅ". NOTES.md says that punctuation counts.
2. **An invisible direction mark counts as a letter.** Text that's copied from other programs can end in U+200E, which the screen doesn't show. If C1 is "Acme" with that mark and C2 is "Acme A", typing Acme selects C2. An id with the mark is another member, so `1,C1,Acme,2010-01-01,` loads beside a row for C1 with the mark from 2012, with no overlap reported. A zero-width space there is ignored.
3. **Two stray quotes can merge rows without a warning.** In a file of tabs that was written without quoting, take `1,C1,"Acme,2010-01-01,2012-01-01` and then `2,C2,Pipe 12",2005-01-01,`. By CSV's rules that's one row, so C2 is gone, and C1 has key 1 today, though it ended in 2012.
4. **Arrow keys lag if the hits on the screen have very many versions.** With ten members of 100,000 differently named versions each, and a search that matches them all, each → took 1.1 s, and 60 of them took 67 s. That's over README.md's figure, but I doubt that a real dimension has that shape. With 1,000 members of 1,000 versions it took 0.01 s.
5. **README.md's figures for loading assume short cells.** It says two or three seconds and up to about 600 MB. A million timed rows with 64-character keys and UUIDs as ids took 5 s and 740 MB, and the bug's file took 5 s.
