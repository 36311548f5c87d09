# Notes

## Open questions
None.

## Rules that must always hold
1. Parts share a family only when each can replace every other on all the family's vehicles.
2. No part gains a vehicle, or a model year, that its records don't support.
3. Stock counts are preserved exactly: every piece is counted once, under its own number.
4. A kit's contents are never also counted as loose parts, and in the families a kit is never taken
   for a loose part or for a kit with other contents: it never shares a family with one.
5. The mechanic's list has every substitution between families that the book supports. No family or
   offer turns a one-way row around, even for a kit.
6. A run writes all of its files or none, and never overwrites anything.
7. No line of a sheet is silently read as part of another row.
8. A `same as` row never cancels a `replaces` row, except as a narrower exception to it.
9. A kit never borrows a model year that the `fits` rows of a part inside it leave out.
10. No two families share a code. An earlier code only goes to a family of its kind with a part that
    last bore it, and never once retired.
11. The changes give every difference in a part's code or count, or a kept code's vehicles or
    contents, and nothing untrue.
12. `--since` never alters which parts share a family, or their vehicles, stock or substitutes.
13. The results spell each of today's parts as parts.csv does, however the other sheets type it.
14. A number is never taken for a part from which it differs in anything but case and separators.

## Other rules
- The book and the new system's files are both folders of CSV files, which README.md lays out.
- A part is in one family, and never in one for each range of years. Parts that swap on only some
  years stay in separate families, and those years go on the mechanic's list.
- A replacement takes the old part's vehicles only if it has no `fits` row of its own. Otherwise its
  own rows are taken as complete, and the difference is queried.
- A kit's count is of whole boxes, and a part's count is of loose pieces. If the yard counted inside
  the boxes too, the program can't tell.
- A loose part never stands in for a kit, even if a row says so. It takes no years from the kit, and
  passes no offer along for it. The row is queried.
- A kit that a row or a chain gives for a loose part, or for a kit with other contents, stays on the
  mechanic's list. It has a warning when two kits' contents differ, or when the kit's own rows have
  nothing from the loose part's family.
- Part numbers and vehicle names match whatever their case, and runs of spaces count as one.
- Parts in parts.csv that differ only in separators, such as AB-12 and AB1-2, are separate parts. A
  number that's punctuated as in parts.csv names just that part. Any other spelling, such as AB12,
  is a mistake that lists the parts that it could be.
- Each part that matches an earlier one in parts.csv, apart from case and separators, is queried at
  its own line, naming the first that it matches.
- Any white space, such as a tab or a no-break space, is a space, and so a separator. An en dash or
  another lookalike of a separator isn't one.
- A number with nothing but separators, such as `-`, isn't an empty cell. It names a part only if
  parts.csv has such a number too.
- A part or a vehicle that isn't listed, or is listed twice, is a mistake. So are an unknown column,
  a control character, a year outside its vehicle's, and a kit that's inside itself.
- Mistakes are reported in rounds: vehicles and parts, the other sheets, kits inside themselves,
  `same as` rows that clash, and then loops. Mending one round may uncover the next. A row that
  isn't valid CSV, or has the wrong number of cells, ends its sheet's list.
- A `same as` row that clashes is reported once, naming the first `replaces` row that it clashes
  with. It clashes whatever the parts fit, even if one is a kit, and even if the `replaces` row has
  an opposite. In a book with one vehicle, naming it with all its years is no narrower than naming
  none.
- A line break in a cell is an LF or a CR. A quote that's never closed is reported as just that.
- Several stock rows for one part are added up. A part with none opens at 0. Counts are whole and
  not negative.
- A kit doesn't fit where anything inside it has a `does not fit` row, and those years aren't
  queried. Being packed together gives no vehicles to a kit or to its contents.
- Years that a kit can't borrow are queried at the replacement row, in the same words as for any
  part whose fits leave them out.
- A kit that still fits more than a part inside it, at any depth, is queried at the row that packs
  the part. A part that fits nothing gets this query as well as its own. The one exception is a part
  or inner kit that has no `fits` row and is in no row of replacements.csv. A `does not fit` row
  isn't a `fits` row.
- A part that fits no vehicle keeps its stock, in a family of its own.
- A plain run numbers the families in the order of parts.csv, with each kit after all the loose
  parts and its own contents. So without `--since`, the codes can change when the book does.
- With `--since`, new codes are given in a plain run's order. Whatever goes in order of family goes
  in order of code, by number.
- Move, Add and Recount go in the order of parts.csv, Drop in that of the earlier families.csv, and
  Retire by code. The rest go by code, and then by vehicle name, whatever its case, and year, or by
  the content's code. Consecutive years make one line.
- Drop and loses spell names as the earlier results do, and the rest as today's book does. A new
  description isn't a change. A renamed part is dropped and added, and a renamed vehicle is lost and
  gained.
- The earlier results' files are never changed, but the new folder may be put inside theirs.
- Earlier results are read like the book's sheets, and whatever a run wrote is accepted. A file that
  can't be read exits with 2, though retired.csv may be missing. A broken link isn't missing. A
  malformed cell, a part listed twice, a code of both kinds or both live and retired, or files that
  disagree, exit with 1. So do a kit's code with no row in kit_contents.csv, a loose code with one,
  and two rows there for the same kit and content. A code that's retired twice, and rows of years
  that overlap, are accepted.
- A code is an F, in either case, and a number from 1 that's padded to just four digits. So F1 and
  F00001 are malformed. If the numbers ran out, at 2^63, the run would exit with 1.
- Mistakes in the earlier results are reported after the book's, in rounds: families.csv, the other
  files, and then what those leave out.
- The mechanic's list includes substitutes that are out of stock, after those that are in stock. For
  kits inside kits, it says which to open one level at a time.
- A `Fit` offer ends, after any warning, with `also packed in kits` and the offered family's code,
  just when a kit whose count is above 0 holds a part of that family, at any depth. The kit's
  vehicles and the family's own stock don't matter. What's packed counts in no stock figure, and
  doesn't affect the offers' order.
- Queries come in six runs: parts with no vehicle, loose parts given for kits, rows whose years the
  replaced part fits none of, replacements that the fits leave out, kits that fit more than their
  contents, and parts that look like earlier ones. Each run is in order of line, and then of vehicle
  and year.
- The CSV files are for a program to import, so cells aren't escaped against a spreadsheet's
  formulas.
- An empty results folder is replaced by a new one of the same name, so it can't be given as `.` or
  by a link. A sheet can't be a link that leads out of the book's folder.
- If the summary can't be printed, as on a full disk, the run exits with 101, with its files saved.
