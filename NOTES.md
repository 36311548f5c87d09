# Notes

## Open questions
- **May several `same as` rows add up to all of a `replaces` row?** Today they may, since rows are
  compared in pairs. So "one way, except on the Hiace, and except on the Caravan" is accepted in a
  book with just those two, and the parts can share a family with no query. So can two parts that
  fit only the years of one exception. The alternative is to refuse or query such a `replaces` row.

## Rules that must always hold
1. Parts share a family only when each can replace every other on all the family's vehicles.
2. No part gains a vehicle, or a model year, that its records don't support.
3. Stock counts are preserved exactly: every piece is counted once, under its own number.
4. A kit's contents are never also counted as loose parts, and in the families a kit is never taken
   for a loose part or for a kit with other contents: it never shares a family with one.
5. The mechanic's list has every substitution between families that the book supports, and never
   turns a one-way replacement around.
6. A run writes all of its files or none, and never overwrites anything.
7. No line of a sheet is silently read as part of another row.
8. A `same as` row never cancels a `replaces` row, except as a narrower exception to it.
9. A kit never borrows a model year that the `fits` rows of a part inside it leave out.

## Other rules
- The book and the new system's files are both folders of CSV files, which README.md lays out.
- A part is in one family, and never in one for each range of years. Parts that swap on only some
  years stay in separate families, and those years go on the mechanic's list.
- A replacement takes the old part's vehicles only if it has no `fits` row of its own. Otherwise its
  own rows are taken as complete, and the difference is queried.
- A kit's count is of whole boxes, and a part's count is of loose pieces. If the yard counted inside
  the boxes too, the program can't tell.
- A loose part never stands in for a kit, even if a row says so. The row is queried.
- A kit that a row or a chain gives for a loose part, or for a kit with other contents, stays on the
  mechanic's list. It has a warning when two kits' contents differ, or when the kit's own rows have
  nothing from the loose part's family.
- Part numbers and vehicle names match whatever their case, and runs of spaces count as one.
  Punctuation counts, so 04465-26420 and 0446526420 are different parts.
- A part or a vehicle that isn't listed, or is listed twice, is a mistake. So are an unknown column,
  a control character, a year outside its vehicle's, and a kit that's inside itself.
- Mistakes are reported in rounds: vehicles and parts, the other sheets, kits inside themselves,
  `same as` rows that clash, and then loops. Mending one round may uncover the next. A row that
  isn't valid CSV, or has the wrong number of cells, ends its sheet's list.
- A `same as` row that clashes is reported once, naming the first `replaces` row that it clashes
  with. It clashes whatever the parts fit, even if one is a kit, and even if the `replaces` row has
  an opposite. In a book with one vehicle, naming it with all its years is no narrower than naming
  none.
- A line break in a cell is an LF or a CR. A quote that's never closed is reported as just that.
- Several stock rows for one part are added up. A part with none opens at 0. Counts are whole and
  not negative.
- A kit doesn't fit where anything inside it has a `does not fit` row, and those years aren't
  queried. Being packed together gives no vehicles to a kit or to its contents.
- Years that a kit can't borrow are queried at the replacement row, in the same words as for any
  part whose fits leave them out.
- A kit that still fits more than a part inside it, at any depth, is queried at the row that packs
  the part.
- A part that fits no vehicle keeps its stock, in a family of its own.
- Families are numbered in the order of parts.csv, with each kit after all the loose parts and its
  own contents. So the codes can change when the book does, and a run's files belong together.
- The mechanic's list includes substitutes that are out of stock, after those that are in stock. For
  kits inside kits, it shows one level at a time.
- Queries come in five runs: parts with no vehicle, loose parts given for kits, rows whose years the
  replaced part fits none of, replacements that the fits leave out, and kits that fit more than
  their contents. Each run is in order of line, and then of vehicle and year.
- The CSV files are for a program to import, so cells aren't escaped against a spreadsheet's
  formulas.
- An empty results folder is replaced by a new one of the same name, so it can't be given as `.` or
  by a link. A sheet can't be a link that leads out of the book's folder.
- If the summary can't be printed, as on a full disk, the run exits with 101, with its files saved.
