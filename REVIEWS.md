# Reviews

## 2027-01-08, after `--used-only`

### What I tried
- 4,000 made-up files against a model written from README.md, with each mix of `--no-fold` and `--used-only`. The flags, the counts and the rows that are left all agreed, and no line, box, band or flag was lost. That model doesn't say which groups fold.
- 12,000 damaged or cut-off files. None crashed, and every picture was well-formed XML.
- Pipes, links, CR LF, a full disk, a file given twice over, a picture as the input, and pictures that would land on the input. The input was never replaced.
- Odd names of fields and stores, the largest positions, and two pictures in Chromium, one with Hebrew names.
- 200 stores of 2,100 fields each take 0.6 s. The search for clashes is quadratic, but one entry needs 30,000 differently filled slots to take 5 s.

### Bugs
**1. A box's tooltip loses the order of its outputs and inputs when they're `$names`.**

    record R
      name
    store S
      First
      Last
    mappings
      split(" ") name -> $first, $last
      copy $first -> First
      copy $last -> Last

*The right answer.* NOTES.md says that a box's tooltip has "the order of its inputs and outputs". So it should show that the first part goes to `First` and the second to `Last`, as it does for `split(" ") name -> First, Last`. The lines can't show that order.

*What it did.* The tooltip is `split “ ”`, `from name`, with no outputs. With `-> $last, $first`, which swaps every author's names, the SVG is the same, byte for byte. Likewise:

- `split("-") published -> $m, Year`, with `lookup $m -> Month` after it, lists only `to Year`, as if that were the first part. The SVG is the same as for `-> Year, $m`.
- After the split above, `join(", ") $last, $first -> Sort name` lists `from a split` twice. The SVG is the same as for `$first, $last`. Two lookups that feed one join are both `from a lookup`.

### For the owner to decide
Each of these follows the written rules, and gets no flag, but could send a store bad data.

1. **An entry's inner list is never compared with its slots.** Into `Product[]`, which holds `ISBN` and `Prices[]`, `copy editions[2..].isbn -> Product.ISBN` and `copy editions.prices -> Product.Prices` give each ISBN the prices of the edition before. The only hint is that `editions.isbn` is partly sent. And `editions[].isbn` beside `authors[].awards[] -> Product.Awards[]` gives no hint at all, since only the number of `[]` is compared.
2. **Crossed copies fold if the names differ at all.** `copy size.width -> Trim.Height (mm)` and `copy size.height -> Trim.Width (mm)` become "2 fields, one to one" if the store lists the height first. So do the two slips that README.md gives, `front` with `back` and `id` with `ID`.
3. **Single entries that are picked differently aren't compared.** `prices["USD"].amount` and `prices["GBP"].currency` can fill one `Price`. Both are only marked partly sent, as they'd be if both said `"USD"`.
4. **A record's field that begins with `#` vanishes.** An unquoted `# of pages` is a comment, so it's neither drawn nor counted as not sent. The guard against that covers only a form's required fields.

You've settled these already, and they behave as you said: `join authors[2..].first, authors.last` pairs the wrong names, one list or two that meet in one slot don't clash, two mappings can fill one slot of a repeating group, and an empty constant fills a required field.

NOTES.md's open question still needs your answer. `--used-only` keeps the row of a required field that nothing fills, though the ticket's words would hide it. I'd keep it, since SPEC.md says that such a field is flagged.
