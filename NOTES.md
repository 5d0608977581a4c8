# Notes

## Open questions about the spec
- **Should groups that swap places inside a band keep it open?** Today they don't, since only last names count when the order is kept. If the record has `front.image` and then `back.image`, and the store has `back.image` first, copying first to first sends the front to the back and still folds. The alternative is to compare the names of inner groups too.
- **Should two fields whose names differ only in case be told apart?** Today they aren't when a group folds, since both ways ignore case. So if both groups hold `id` and `ID`, crossing those two still folds.

## Rules that must always hold
1. Every required store field either traces back to a field of my record or a constant, or is flagged.
2. A repeating field that ends up in a single slot is flagged, however many operations it passes through.
3. A group folds into one band only when all of its fields are copied one to one.
4. Folding never hides a flag.
5. Both outlines are drawn in the order that I wrote them, and only a fold leaves a field out.
6. No operation box covers another box, a line or a band.
7. A mistake in my file is reported with its line, and nothing is drawn from that file.
8. Two slots of one entry that are filled only from separate lists are both flagged, and folding never hides that.
9. A group whose copies don't run straight never folds.
10. A form's indented line that ends in `!` is never dropped in silence.

## Other rules
- A field repeats at one level for each `[]` on it and on the groups around it. It's a single slot if it has none. A list of lists that goes into a plain list is flagged too, as flattened.
- If several repeating fields are squeezed into one slot, its flag names one of them, and all of their lines are marked.
- A slot that clashes gets that flag after its others, and counts as a flagged field. The clash doesn't change how its lines are drawn.
- Mappings don't compete for a field of a repeating group.
- A list that's joined into one slot is flagged.
- A required group is flagged if nothing inside it is filled.
- A required field is flagged even if its optional group is left out.
- An empty constant fills a required field.
- A group stays open if one of its fields is also used by another mapping. The outermost group that can fold does, and groups inside an open one may still fold.
- Copying a group is a mistake if one of its fields has no namesake in the store's group. No other operation takes a group.
- A `$name` belongs to one store. It has to be made once, above its uses, and has to be used. A copy can read one, but can't make one.
- In deciding whether copies run straight, names may differ in case and nothing else, so `Größe` is `GRÖSSE`.
- A mapping's names are matched exactly, including their case, and two fields of one group can't share a name. A line with a control character other than a tab, or with a mark that changes the direction of text, is a mistake, even in a comment.
- An indented comment that ends in `!` is refused in a form even if the store has no `mappings`, and whatever kind of space follows the `!`, such as a no-break space.
- A picture's file name is the store's name in lower case, with hyphens for spaces and punctuation. Two stores can't share one, even in another case, as Straße and STRASSE would, and `--store` takes either form. An older picture is replaced, but the input never is.
- Without `--out`, one picture is printed, so a file with several stores needs `--store`.
- A folded row lists the fields inside it, cut to 36 columns.
- A box's note is cut to 24 columns. Its tooltip has all of it, and the order of its inputs and outputs.
