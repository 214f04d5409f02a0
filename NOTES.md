# Notes

## Open questions about the spec
- **Does an overlap refuse just that member, or the whole file?** The whole file: the picker doesn't open. With the member merely left out, an analyst could take a lookalike's key without knowing that the right one was missing.
- **Is `valid_to` a version's last day, or the day after?** Warehouses do both. It's the day after, unless `--inclusive-end` is given.
- **Which name is current, if a member has ended or has a rename planned?** The one that's valid today. Failing that it's the latest to have started, or the first if none has. It doesn't follow the chosen date.
- **Do members that don't match stay below those that "rise to the top"?** No, they're hidden, so that Enter can't return the key of a member that doesn't match.

## Rules that must always hold
1. I see a member at most once in the results, however many of its versions match.
2. The key that I'm shown, copy or get back belongs to a version of the selected member whose interval contains the chosen date.
3. If no version covers the date, I'm told so, and I get no key. If one does, I get its key.
4. A history in which two versions of a member share a day never loads, and I'm told both rows. One without such a pair is never refused as overlapping.
5. I can find a member by any name that it has had, and the hit shows its current name.
