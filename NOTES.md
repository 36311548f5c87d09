# Notes

## Open questions
None.

## Rules that must always hold
1. Parts share a family only when each can replace every other on all the family's vehicles. A kit
   never shares one with a loose part, or with a kit that has other contents.
2. No part gains a vehicle, or a model year, that its records don't support. So a kit never borrows
   a model year that the `fits` rows of a part inside it leave out.
3. Stock counts are preserved exactly: every piece is counted once, under its own number, and a
   kit's contents are never also counted as loose parts.
4. The mechanic's list has every substitution between families that the book supports.
5. No family or offer turns a one-way row around, even for a kit, and a `same as` row never cancels
   a `replaces` row, except as a narrower exception to it.
6. A run writes all of its files or none, and never overwrites anything.
7. No line of a sheet is silently read as part of another row.
8. A number is never taken for a part from which it differs in anything but case and separators, and
   the results spell each of today's parts as parts.csv does.
9. No two families share a code. An earlier code only goes to a family of its kind with a part that
   last bore it, and never once retired.
10. The changes give every difference in a part's code or count, or a kept code's vehicles or
    contents, and nothing untrue.
11. `--since` never alters which parts share a family, or their vehicles, stock or substitutes.

## Other rules
### Reading the book
- Case doesn't count in vehicle names or in parts.csv, and runs of spaces count as one. Any white
  space, such as a tab or a no-break space, is a space. An en dash or another lookalike of a
  separator isn't a separator.
- A number with nothing but separators, such as `-`, isn't an empty cell. It names a part only if
  parts.csv has such a number too.
- A part with no stock row opens at 0. Counts are whole and not negative.
- A part or a vehicle that's listed twice is a mistake. So are a vehicle that isn't listed, an
  unknown column, a control character, a year outside its vehicle's, and a kit that's inside itself.
- A line break in a cell is an LF or a CR. A quote that's never closed is reported as just that.
- Mistakes are reported in rounds: vehicles and parts, the other sheets, kits inside themselves,
  `same as` rows that clash, and loops. The earlier results' come after those: families.csv, the
  other files, and then what those leave out. Mending one round may uncover the next. A row that
  isn't valid CSV, or has the wrong number of cells, ends its sheet's list.
- A `same as` row that clashes is reported once, naming the first `replaces` row that it clashes
  with. It clashes whatever the parts fit, even if one is a kit, and even if the `replaces` row has
  an opposite. In a book with one vehicle, naming it with all its years is no narrower than naming
  none.

### The results
- A plain run numbers the families in the order of parts.csv, with each kit after all the loose
  parts and its own contents. With `--since`, new codes are given in that order. Whatever goes in
  order of family goes in order of code, by number.
- The mechanic's list includes substitutes that are out of stock, after those that are in stock. For
  kits inside kits, it says which to open one level at a time.
- A kit that a row or a chain gives for a loose part, or for a kit with other contents, is offered.
  It has a warning when two kits' contents differ, or when the kit's own rows have nothing from the
  loose part's family.
- Queries come in six runs: parts with no vehicle, loose parts given for kits, rows whose years the
  replaced part fits none of, replacements that the fits leave out, kits that fit more than their
  contents, and parts that look like earlier ones. Each run is in order of line, and then of vehicle
  and year.
- The CSV files are for a program to import, so cells aren't escaped against a spreadsheet's
  formulas.

### Going on from earlier results
- Earlier results are read like the book's sheets, and whatever a run wrote is accepted. Their
  mistakes are a malformed cell, a part listed twice, a code of both kinds or both live and retired,
  and files that disagree. So are a kit's code with no row in kit_contents.csv, a loose code with
  one, and two rows there for the same kit and content. A code that's retired twice, and rows of
  years that overlap, are accepted.
- A code is an F, in either case, and a number from 1 that's padded to just four digits. So F1 and
  F00001 are malformed. If the numbers ran out, at 2^63, the run would exit with 1.
- Move, Add and Recount go in the order of parts.csv, Drop in that of the earlier families.csv, and
  Retire by code. The rest go by code, and then by vehicle name, whatever its case, and year, or by
  the content's code. Consecutive years make one line.
- Drop and loses spell names as the earlier results do, and the rest as today's book does. A new
  description isn't a change. A renamed part is dropped and added, and a renamed vehicle is lost and
  gained.

### Folders and output
- An empty results folder is replaced by a new one of the same name, so it can't be given as `.` or
  by a link. The new folder may be put inside the earlier results'.
- A sheet can't be a link that leads out of the book's folder. A broken link in place of retired.csv
  counts as a file that can't be read, and not as one that's missing.
- If the summary can't be printed, as on a full disk, the run exits with 101, with its files saved.
