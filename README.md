# Storefront Field Crosswalk

Draws how one nested book record feeds several stores' forms, as one SVG for each store. The record is on the left, the form is on the right, and the joins, splits, lookups and constants are boxes between them. A group that's copied one to one folds into a band. A field that the store never gets is marked "not sent", and the form's fields are flagged where

- a required field is unfilled,
- a repeating field is forced into a single slot, or
- several mappings compete for a single slot.

## Running it

    stet build                                                          # writes tmp/main
    tmp/main examples/heron.crosswalk --out tmp/maps                    # saves three SVGs, and lists the flags
    tmp/main examples/heron.crosswalk --store "Pageturn Books" > tmp/pageturn.svg

`--no-fold` draws every field. The exit code is 0 even if there are flags, 1 for a mistake in the file, 2 for a wrong command line or a file that can't be read, and 3 if a picture can't be written.

## The file

    # A comment has a line of its own.
    record Heron Press
      isbn
      authors[]
        first name
        last name
      published
      size
        width
        height

    store Pageturn Books
      ISBN!
      Author!
      Year
      Month
      Shelf
      "No. of pages"!
      Condition
      Size
        width
        height
    mappings
      copy isbn -> ISBN
      join(" ") authors.first name, authors.last name -> $name
      copy $name -> Author
      split("-") published -> Year, Month
      lookup("shelf codes") isbn -> Shelf
      constant("New") -> Condition
      copy size -> Size

- The record comes first, then any number of stores, each followed by its `mappings`.
- Indent a field to put it in a group. `[]` means that it repeats, `!` that the store requires it, and `[]!` both.
- A name may hold spaces. Put it in quotes if it has any of `. , [ ] ! $ # > "`, and write a quote in it as `\"`.
- The text in parentheses is shown in the box. Only a constant needs one.
- A `$name` passes a value to a later line, to chain operations.
- Copying a group copies each of its fields to the field of the same name.

## What's proved and what's tested

Proved, for any outlines and mappings once they've been read:

- A required field is flagged as unfilled exactly when it doesn't trace back to the record or a constant.
- A field is flagged as squeezed exactly when a field that repeats at more levels reaches it, through any chain of operations. Counting a field's levels is only tested.
- A single slot is flagged as contested exactly when two mappings fill it.
- A group folds only if every field on both sides is copied one to one, and no other mapping touches them.
- Folding never takes away a flagged field's row. The rows keep their order, and only a fold leaves one out.
- The step that stacks a column's boxes and lines never overlaps the spaces that it gives them.
- Nothing is drawn unless the reader has accepted the whole file.

Only tested: reading the file and reporting its mistakes, that every group that can fold does, and all of the drawing. Generated files are compared with a slow model by reading the SVG back: its rows, flags, folds and losses, where each line leads, and that no box covers anything. Text widths are estimates for Helvetica and Arial.

Checked at run time: a mapping reads only real fields and earlier mappings, and only a constant has no input.
