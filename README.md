# Storefront Field Crosswalk

Each store wants a publisher's book details in a different shape. This program draws how your details reach each store, as one SVG picture for each, and points out where something is missing, lost or squeezed together.

You write one text file. It lists the fields of your *record*, the fields of each store's *form*, and the *mappings* that fill the form from the record. A field that holds other fields is a *group*. A field that repeats is a *list*, and each of its items is an *entry*. A field of the form that has room for just one value is a *slot*.

In the picture, the record is on the left and the form is on the right, with lines between them. A group that's copied straight across is *folded*: it takes one row on each side, and one wide *band* stands for all of its lines. A field of the form that needs your attention gets a *flag*.

The main rules for what to flag, fold and hide are proved. Reading your file and drawing the picture are only tested. [The last section](#whats-proved-and-whats-tested) says which is which.

## A first run

This is examples/shop.crosswalk. An indent puts a field in a group, `[]` marks a list, and `!` marks a field that the store requires.

    record Heron Press
      isbn
      authors[]
      blurb
      size
        width
        height

    store Corner Shop
      ISBN!
      Author
      Price!
      Size
        width
        height
    mappings
      copy isbn -> ISBN
      copy authors -> Author
      copy size -> Size

From the top of the project, build the program and then run it:

    stet build
    tmp/main examples/shop.crosswalk --out tmp/maps

The second command saves tmp/maps/corner-shop.svg, which a browser can open, and prints this:

    Corner Shop: 2 fields flagged, 1 not sent
      Author: repeating authors forced into one slot
      Price: required, but nothing fills it

The picture has those two flags beside the form. It marks `blurb` as "not sent", since no mapping reads it, and it joins `size` to `Size` with one band. For a larger example with three stores, run examples/heron.crosswalk in the same way.

## Options and exit codes

`--out FOLDER` saves a picture for each store, and lists the flags. It never replaces the input file. Without it, the program prints one picture, so a file with several stores needs `--store`:

    tmp/main examples/heron.crosswalk --store "Pageturn Books" > tmp/pageturn.svg

`--store NAME` draws only that store, and may repeat. Each named store is drawn and listed once, in the file's order. If any name matches no store, the exit code is 2 and nothing is saved. Without `--out`, naming two different stores exits with 2 too, and prints no picture.

`--no-fold` opens every group, so there are no bands.

`--used-only` shows only the rows that a line or a band starts or ends at, the flagged ones, and the groups around those. So a required field that nothing fills keeps its row and its flag. The other rows are hidden, and the rest close up in the same order and with the same indents.

- Each store is judged by its own mappings. A field counts as used even if only some of its entries are sent, or if it's filled with a fixed value.
- The same groups fold, and the record's hidden fields still count as not sent.
- If any rows are hidden, the counts end like `, 14 rows hidden`. That's how many fewer rows the record and the form have, groups included.
- A record or a form with no rows left is drawn as its title over an empty panel.
- The option works with `--store` and `--no-fold`, and with or without `--out`.

The exit code is 0 even if there are flags. It's 1 for a mistake in the file, 2 for a wrong command line or a file that can't be read, and 3 if a picture or the list of flags can't be written.

## Writing the file

The record comes first, and then any number of stores, each followed by its `mappings`. The indented fields of the record, or of a form, are its *outline*. This file has every kind of mapping:

    # A comment has a line of its own.
    record Heron Press
      isbn
      authors[]
        first name
        last name
      keywords[]
      published
      size
        width
        height

    store Pageturn Books
      ISBN!
      Author!
      Keywords
      Year
      Month
      Shelf
      "No. of pages"!
      Condition
      Size
        width
        height
    mappings
      copy isbn -> ISBN
      join(" ") authors[1].first name, authors[1].last name -> $name
      copy $name -> Author
      merge("; ") keywords -> Keywords
      split("-") published -> Year, Month
      lookup("shelf codes") isbn -> Shelf
      constant("New") -> Condition
      copy size -> Size

### Fields and names

- Indent a field to put it in a group. `[]` means that it repeats, `!` that the store requires it, and `[]!` both.
- A field's name may hold spaces. Put it in quotes if it has any of `. , [ ] ! $ # > "` or starts with `(`. In quotes, write `\"` for a quote and `\\` for a backslash.
- The record's or a store's name is the rest of its line, just as it's typed, so it takes no quotes.

Pasted text may hold *invisible characters*, such as a zero-width space. They're the ones that Unicode calls default ignorable.

- In either outline, an unquoted name that ends in a full-width `！` or `［］` is a mistake, even if spaces or invisible characters follow. Type `!` or `[]`, or quote the name. `価格［税込］` is an ordinary name.
- In a store's form, an indented line that begins with `#` and ends with `!` or `！` is a mistake, even if spaces or invisible characters follow. If it's a field, write `"# of pages"!`, and if it's a comment, start it at the margin.
- Names match exactly, including their case, and two fields of one group can't share a name. If a mapping names a missing field, and its group has one that differs only in the kind of space, in invisible characters or in Unicode normal form, the message gives the line of the first such field.

### Mappings

A mapping names an *operation*, the *sources* that it reads, and after `->` the *targets* that it fills. A `copy` is drawn as a line. A `join`, a `merge`, a `split`, a `lookup` or a `constant` is drawn as a *box* between the outlines.

- The text in parentheses is shown in the box. Only a constant needs one.
- A `$name` passes a value to a later line, to chain operations.
- A box's tooltip lists every input and then every output, in the order written. If copies take an output `$name` into fields, those follow it in the copies' order, as in `to $last (Last, Index.Surname)`.
- Copying a group copies each of its fields to the field of the same name.

### Picks and merges

A *pick* reads only some of a list's entries, and is drawn as a box too. In a source, any name that has `[]` in the record may carry one. Positions count from 1.

| Source | What it reads |
|-|-|
| `authors[1].name` | one entry, by position |
| `prices["USD"].amount` | one entry, described in your own words |
| `subjects[1..3]`, `authors[2..].name` | a range, which is still a list |

- Picking one entry takes that `[]` off. A path may have several picks, and copying a group applies its picks to every field inside. A copy with a pick never folds.
- `merge` joins a list's entries on purpose. It has one source and one target, and either may be a `$name`. From each field that reaches it, it takes off the innermost `[]` that's left, if any. A `join` takes off none.
- Flags count only the `[]` that are left, on each route that a field takes.
- These are mistakes: a pick on a target, a `$name` or a name without `[]`; position 0; `[]` or `[1..]`; blank words; and a range that doesn't rise, such as `[2..2]`.

## What the picture shows

### Flags

A field of the form is flagged in four cases.

- It's *unfilled* if it's required and nothing fills it. For a required group, one filled field inside it is enough.
- It's *squeezed* if a field of the record reaches it with more `[]` left than it has itself, counting those on the groups around each. So a list is flagged in a *single slot*, which is one with no `[]` on it or around it, and a list of lists is flagged as flattened in a plain list.
- It's *contested* if it's a single slot, and several mappings compete for it.
- It *clashes* if it and another slot of the same entry are filled from separate lists.

### Clashes

Suppose that `editions[].isbn` and `authors[].name` both go into `Product[]`. The file can't say whether there's a product for each edition or for each author, so both slots are flagged. The exact rule has three parts.

- A record field's list is the innermost `[]` on it or around it that picks and merges have left. Two lists are separate unless they're the same, or one is inside the other. They're also separate if they're picked differently at a name that both of their paths share, as `authors[2..]` and `authors` are.
- An entry's slots are the form's fields, other than groups, that don't repeat themselves and have the same nearest `[]` around them.
- Two slots of an entry clash when lists reach both, through any operations, and each list of the one is separate from each list of the other. Each is flagged, with the first slot that it clashes with.

### Not sent and partly sent

A field of the record that the store never gets is marked "not sent".

A field whose picks may leave an entry out is marked "partly sent". That's any field that's read only through picks, unless its sources that have a single pick cover every position of one list, as `[1]` and `[2..]` do. It counts as neither flagged nor not sent, and is listed after the store's flags.

### Folds

A group folds into a band if it's copied one to one, runs straight and holds no flag. It's copied *one to one* if each of its fields is copied to a field of its own in the store's group, none is left over there, and no other mapping touches any of them. It *runs straight* in either of two ways.

- Every field goes to the same path inside the other group, in any order.
- Or the fields keep their order, and none goes to a field of another name while the store's group holds one of its own name. Here only the last name of a path counts, and only fields that hold values.

Both ways ignore case and nothing else, so `Größe` is `GRÖSSE`. Any other group stays open, with no flag for that.

## Limits

These get no flag, but each could mislead you.

- One list alone doesn't clash, and nor do two that meet only in one slot, though the entries may still be wrong.
- One operation that mixes differently picked lists doesn't clash either. So `join authors[2..].first, authors.last -> Others.Name` pairs the wrong names with no flag on `Others.Name`.
- An entry's inner list isn't compared with its slots, and may fold with them.
- Single entries that are picked differently aren't compared. So `prices["USD"].amount` and `prices["GBP"].currency` can fill one price.
- A pick fills a required field even if it may find nothing.
- A split never makes a list, and what it leaves over isn't marked.
- A form's line such as `# of pages!` is refused, but any other unquoted field that begins with `#` is a comment.
- A tab looks like a space in a box, so you can't see which of the two a `merge` puts between its entries.

A band can hide these slips.

- The names of inner groups don't count when the order is kept. So `front.image` can go to `back.image`, and the reverse, if the store lists `back` first.
- Names that differ only in case aren't told apart, so `id` and `ID` can be crossed if both groups hold both.
- Crossed copies may fold if the names differ, as `width` and `Width (mm)` do.

These are flagged or marked even when nothing is wrong.

- Lists that run in parallel, such as `amount[]` and `currency[]` into `offers[]`, are flagged as a clash.
- A field may be marked "partly sent" though the store does get all of it. Words cover nothing, even if `["USD"]` and `["GBP"]` are your only prices. Nor do sources with several picks, such as `editions[1].prices[2..]`. And a list may be of any length, so `[1..50]` doesn't cover it.

A save that fails stops the run, with exit code 3. The earlier pictures are saved, the later ones aren't, and no flags are listed.

## What's proved and what's tested

What's proved holds for every file, and what's tested holds for the files that were tried. `stet prove --thorough` checks the proofs, and `stet test --thorough --scripts` runs the tests.

The proofs cover what the program decides to flag, fold, hide and draw. Reading your file is only tested, and so is turning those decisions into the picture and the terminal's list. So is that the program never crashes.

**Proved**

- A field's depth, the `[]` that apply to it and the fields inside it all follow from the groups that it's in. Two fields of one group never share a name.
- A required field is flagged as unfilled exactly when it doesn't trace back to the record or a constant. For a required group, one filled field inside it is enough.
- A field is flagged as squeezed exactly when a field of the record reaches it, through any operations, with more `[]` left than it has itself. A merge takes off one, and so does each pick of one entry. Only the number of `[]` is compared, and not which lists they belong to.
- Mappings are flagged as competing for a field exactly when two or more fill it, and neither it nor a group around it repeats.
- A slot is flagged as sharing an entry exactly when it clashes with another, by the rule under "Clashes". Both slots are flagged, each with the first slot that it clashes with.
- A field of the record is "not sent" exactly when it holds a value that no mapping reads.
- A field is "partly sent" exactly when the rule under "Not sent and partly sent" says so. If a field has neither mark, each of its values is read, however long its lists are.
- Two groups fold only if every field on both sides is copied one to one, no other mapping touches them, and the copies run straight. Without `--no-fold`, a store's group that's copied like that and holds no flag does fold, or else one around it does.
- Folding never hides a flagged field, or a value that's read through a pick. The rows keep their order and don't overlap, and without `--used-only`, only a fold leaves one out.
- Of the rows that folding leaves, `--used-only` keeps exactly the fields that a mapping reads or fills, the flagged ones, and the groups around those. It counts the rest as hidden. The folds, the flags and the mappings that are drawn stay the same, and no line or band loses the row at either end.
- Each fold gets a band between its own two groups, each mapping that isn't folded away gets its lines, and there are no others. That they're placed level with the right rows is only tested.
- The boxes stand in columns, each to the left of the boxes that it feeds. A line meets the middle of the box that it starts or ends at. Each line or band has room kept for it in every column that it crosses, and no box is placed on that room or on another box.
- The names after `--store` choose just the stores that go by them, each once and in the file's order, and are refused exactly when one matches no store. Which spellings count as a store's name, and that the chosen stores are then drawn, is only tested.
- Nothing is drawn or saved until the whole file has been read and no mistake was found. No picture is saved without first checking that it isn't the input file.

**Only tested**

- The tests check how the file is read: which group an indent puts a field in, which mappings and picks a line or a group copy makes, and the line and the words of each mistake. So it's only tested that a form's indented line that ends in `!` or `！` is never dropped, and that an unquoted field that ends in a mark is never read as a plain one.
- They check the counts of flagged, not sent and partly sent fields, and the list of flags on the terminal.
- They check that every operation leads on to a field of the form, so that what it reads does reach the store.
- They check that names in different cases count as the same, which is left to Unicode's case folding.
- They check which of the record's groups folds when several hold just the same fields, and that looking for folds takes about as long as drawing.
- They check that each store's picture is saved under its own name, and follows the options that were given.
- They check all of the drawing, including that things are drawn where they were placed. Made-up files, with group copies, picks, merges and forms of other shapes, are compared with a slow model, with and without `--used-only`, by reading the SVG's shapes back:
  - each row's name, indent, star, repeat mark, flags, and "not sent" or "partly sent", by where they're drawn
  - the picks that each box shows, and the inputs and outputs in its tooltip
  - where each band and line starts and ends, and whether it's drawn as a value, a list or a squeeze
  - the words of the flags and the counts, in the picture and on the terminal
- They check that no box covers anything as drawn, no words collide, and nothing runs off the picture. Text is measured with Arial's real widths, for Latin, Greek and Cyrillic letters and for signs, and with Noto's for emoji. For other scripts the program's widths are rough estimates.

**Checked at run time**

- A mapping names only real fields and earlier mappings, only a constant has no input, and a copy has one source and one target.
- Each of a source's picks is on a different `[]` of its path.
- A field is added only at the end of an outline.
- Each end of a line has a row or a box to meet.
