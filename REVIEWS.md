# Reviews

## 2027-01-08, after `--used-only`

### What I tried
- 4,000 made-up files against a model written from README.md, with each mix of `--no-fold` and `--used-only`. The flags, the counts and the rows that are left all agreed, and no line, box, band or flag was lost. That model doesn't say which groups fold.
- 12,000 damaged or cut-off files. None crashed, and every picture was well-formed XML.
- Pipes, links, CR LF, a full disk, a file given twice over, a picture as the input, and pictures that would land on the input. The input was never replaced.
- Odd names of fields and stores, the largest positions, and two pictures in Chromium, one with Hebrew names.
- 200 stores of 2,100 fields each take 0.6 s. The search for clashes is quadratic, but one entry needs 30,000 differently filled slots to take 5 s.

### Bugs
**1. A box's tooltip loses the order of its outputs and inputs when they're `$names`.**

    record R
      name
    store S
      First
      Last
    mappings
      split(" ") name -> $first, $last
      copy $first -> First
      copy $last -> Last

*The right answer.* NOTES.md says that a box's tooltip has "the order of its inputs and outputs". So it should show that the first part goes to `First` and the second to `Last`, as it does for `split(" ") name -> First, Last`. The lines can't show that order.

*What it did.* The tooltip is `split “ ”`, `from name`, with no outputs. With `-> $last, $first`, which swaps every author's names, the SVG is the same, byte for byte. Likewise:

- `split("-") published -> $m, Year`, with `lookup $m -> Month` after it, lists only `to Year`, as if that were the first part. The SVG is the same as for `-> Year, $m`.
- After the split above, `join(", ") $last, $first -> Sort name` lists `from a split` twice. The SVG is the same as for `$first, $last`. Two lookups that feed one join are both `from a lookup`.

### For the owner to decide
Each of these follows the written rules, and gets no flag, but could send a store bad data.

1. **An entry's inner list is never compared with its slots.** Into `Product[]`, which holds `ISBN` and `Prices[]`, `copy editions[2..].isbn -> Product.ISBN` and `copy editions.prices -> Product.Prices` give each ISBN the prices of the edition before. The only hint is that `editions.isbn` is partly sent. And `editions[].isbn` beside `authors[].awards[] -> Product.Awards[]` gives no hint at all, since only the number of `[]` is compared.
2. **Crossed copies fold if the names differ at all.** `copy size.width -> Trim.Height (mm)` and `copy size.height -> Trim.Width (mm)` become "2 fields, one to one" if the store lists the height first. So do the two slips that README.md gives, `front` with `back` and `id` with `ID`.
3. **Single entries that are picked differently aren't compared.** `prices["USD"].amount` and `prices["GBP"].currency` can fill one `Price`. Both are only marked partly sent, as they'd be if both said `"USD"`.
4. **A record's field that begins with `#` vanishes.** An unquoted `# of pages` is a comment, so it's neither drawn nor counted as not sent. The guard against that covers only a form's required fields.

You've settled these already, and they behave as you said: `join authors[2..].first, authors.last` pairs the wrong names, one list or two that meet in one slot don't clash, two mappings can fill one slot of a repeating group, and an empty constant fills a required field.

NOTES.md's open question still needs your answer. `--used-only` keeps the row of a required field that nothing fills, though the ticket's words would hide it. I'd keep it, since SPEC.md says that such a field is flagged.

## 2027-01-08, a second look

### What I tried
This looks where the review above didn't.

- **Which groups fold, and where lines go.** I made up 5,000 files with renamed, reordered, crossed and regrouped fields, and drew each with every mix of `--no-fold` and `--used-only`. Read back from the SVGs, all 200,000 lines and bands had the ends and the style that my own model gave them, and none passed under a box. About 4,400 were bands.
- **The same file, typed another way.** 2,000 files kept their picture, byte for byte, with other indents, quotes, spacing, comments and line ends, and with other stores around the one that's drawn.
- **The line of a mistake.** With one slip put into each of those files, every error gave the right line, and nothing was saved.
- **Text as a browser sets it.** Chromium measured 300 pictures with Latin, Greek, Cyrillic, Arabic, Hebrew, Armenian and Georgian names. No words collided, or ran past their box, flag or panel. I had no fonts for Chinese, Japanese or Indian scripts.
- **Saving.** Eight runs at once into one folder, and ten runs that were killed, left only whole pictures. I also tried other spellings of the options, long store names, invisible characters, and files that aren't UTF-8.

### Bugs
I found no new one. The code hasn't changed since the review above, so its tooltip bug is still open.

### For the owner to decide
None of these breaks a written rule, but each could mislead you. All but the last exit with 0 and flag nothing.

1. **Full-width marks are taken as part of a name.** A Chinese or Japanese keyboard may type `！` and `［］`. Then `ISBN！` isn't required, so nothing has to fill it, and `著者［］` doesn't repeat, so it fits a single slot.
2. **A required field that begins with `#` can still vanish.** `# of pages!` is dropped as a comment if a zero-width space (U+200B) follows it, as one may in pasted text. If NOTES.md's "whatever kind of space" is meant to cover that one, this is a bug. `# of pages![]` and `# of pages! # needed` vanish too.
3. **A split never makes a list.** `split("; ") byline -> Authors`, into `Authors[]`, is drawn as "one value". Into `Product[].Author`, beside `editions[].isbn`, it doesn't clash, though `authors[].name` would.
4. **What a split leaves over isn't marked.** `split("-") published -> Year` drops the month and the day, but `published` looks fully sent. The Heron example does this.
5. **A pick that may find nothing fills a required field.** `authors[2..]` fills `Others[]!`, though it's empty for any book with one author.
6. **A tab looks like a space in a box.** You can't see which of the two a `merge` puts between its entries.
7. **A band can hide the first case of the review above.** If one group holds just `editions[].isbn` and `authors[].awards[]`, their copies into `Product[]` fold into "2 fields, one to one".
8. **`--store` can do other than you asked.** `--store A --store B --out maps` saves only B, so any picture of A stays as it was. And `--store "Kobo+"` draws `Kobo`.
9. **A save that fails stops the run halfway.** If the second of three pictures can't be written, the first is saved, the third isn't, and no flags are listed. The exit code is 3. If a picture is a link out of the folder, nothing is saved, and the message tells you to edit package.stet.
