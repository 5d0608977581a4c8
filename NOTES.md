# Notes

## Open questions about the spec
None.

## Rules that must always hold
1. Every required store field either traces back to a field of my record or a constant, or is flagged.
2. A repeating field that ends up in a single slot is flagged, however many operations it passes through, unless picks and merges took off every `[]` on that route.
3. Two slots of one entry that are filled only from separate lists are both flagged. Lists that are picked differently are separate.
4. No entry is dropped in silence: a field whose picks may leave one out is marked partly sent.
5. Neither folding nor `--used-only` ever hides a flag or a partly sent mark.
6. A group folds into one band only when all of its fields are copied one to one, and the copies run straight. A copy with a pick isn't one to one.
7. Both outlines are drawn in the order that I wrote them, and only a fold or `--used-only` leaves a field out.
8. With `--used-only`, every line, box and band is still drawn, between the same fields.
9. No operation box covers another box, a line or a band.
10. An operation's tooltip lists all of its inputs and outputs, in the order written.
11. A mistake in my file is reported with its line, and nothing is drawn from that file.
12. An unquoted field that ends in a required or repeating mark, in ASCII or full width, is never read as a plain one, and a form's indented line that ends in `!` or `！` is never dropped in silence, whatever spaces and invisible characters follow the mark.
13. No store that `--store` names is skipped in silence.

## Other rules
- If several repeating fields are squeezed into one slot, its flag names one of them, and all of their lines are marked.
- A slot that clashes gets that flag after its others, and counts as a flagged field.
- A line is drawn as a squeeze all the way from the record if what it carries leads to a squeeze flag, even before a pick or a merge that takes off too little. Otherwise the line into a pick is a list.
- Two picks are the same if they have the same numbers or exactly the same words. So `[01]` is `[1]`, but `["usd"]` isn't `["USD"]`.
- A pick may have spaces around its parts. A position is written in the digits 0 to 9, and one too large for 63 bits is a mistake.
- A required field is flagged even if its optional group is left out.
- An empty constant fills a required field.
- The outermost group that can fold does, and groups inside an open one may still fold.
- Copying a group is a mistake if one of its fields has no namesake in the store's group. No other operation takes a group.
- A `$name` belongs to one store. It has to be made once, above its uses, and has to be used. A copy can read one, but can't make one.
- A line with a control character other than a tab, or with a mark that changes the direction of text, is a mistake, even in a comment. The message names the first, as in `U+200F at column 9`. Columns count code points from 1, and leave out a byte-order mark at the start of the file.
- A lookalike is sought for the first name of a path that's missing, which may be a group's. A tab is a kind of space, but a zero-width space is an invisible character, and the number of spaces counts. A missing `$name` gets no such hint.
- A name that ends in `！` or `［］` needs its quotes only in its outline, and not in a mapping.
- A picture's file name is the store's name in lower case, with hyphens for spaces and punctuation. Two stores can't share one, even in another case, as Straße and STRASSE would, and `--store` takes either form. An older picture is replaced.
- If several `--store` names match no store, the message gives the first.
- With `--used-only`, a required group that nothing fills keeps its row for its flag, but the optional fields inside it are hidden.
- The panel of an outline with no rows left is one row high.
- A folded row lists the fields inside it, cut to 36 columns.
- A box's note is cut to 24 columns. Its tooltip has all of it.
- A tooltip shows a `$name` without its quotes, and lists a field once for each copy of the `$name` into it.
- Each picked source has a box of its own, and so does each field of a picked group. The box shows each pick after its list's name, and is never cut. Its tooltip gives only the field that it reads, since no output is written for it.
