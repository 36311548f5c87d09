# Reviews

## 2027-01-08, of bea8ff3

### Bug: a one-way replacement is turned around when the old part is a kit
An old kit is replaced by a loose part, and a copy is listed as the same as both. These are the rows
under each file's usual header:

    vehicles.csv      Hiace,2005,2018
    parts.csv         OLD,
                      NEW,
                      COPY,
                      SEAL,
    fits.csv          COPY,fits,Hiace,,
    replacements.csv  NEW,replaces,OLD,,,
                      COPY,same as,OLD,,,
                      COPY,same as,NEW,,,
    kits.csv          OLD,SEAL,1
                      OLD,COPY,1
    stock.csv         OLD,3

**The right answer** is to report replacements.csv:2, exit with 1 and write nothing, as the program
does if kits.csv has no rows. README.md says that a chain that leads back against a one-way row is a
mistake, "as when a copy is the `same as` both an old part and its replacement". Rule 5 in NOTES.md
says that the mechanic's list never turns a one-way replacement around. NOTES.md does keep NEW from
being offered for the kit, but nothing there allows the reverse.

**The program** exits with 0, and tells the mechanic to fit OLD for the part that replaced it:

    Need F0001: NEW or COPY, 0 in stock
      Fit kit F0003: OLD, 3 in stock
        one way only: Hiace 2005-2018

The entry has no warning. The queries about these rows say only that NEW and COPY aren't offered for
OLD. Without `OLD,COPY,1` the offer is still made, with a warning only about the kit's contents. It
also happens along a longer chain: with `MID,replaces,OLD`, `NEW,replaces,MID` and `OLD,same as,NEW`,
the kit is offered for both of its successors.

### Gaps for the owner to decide
I saw each of these, and each run exited with 0. None is counted as a bug. Earlier tickets asked for
or accepted the first four.
- **A retired code can be given out again.** Drop part B, so that F0002 is retired. Lose retired.csv,
  or cut it back to its header, and add part C. The next run says `Add C to F0002`, with no warning.
- **An exception can cancel all of a one-way row.** With two vehicles, and parts that fit only the
  Hiace, `B,replaces,A,,,` and `A,same as,B,Hiace,,` put A and B in one family, with no query.
- **A kit can be offered on years that its contents don't fit.** KIT replaces OLD, which fits
  2005-2018, and holds a part that fits 2010-2018. If KIT has its own `fits` row for all those years,
  or the part inside is a copy with none, the mechanic is told to fit it on 2005-2018. Only
  queries.txt gives the years at risk.
- **A dot or a slash that gives a size is ignored too.** If parts.csv has FUSE-7.5 and HOSE-1/2, stock
  rows for the unlisted FUSE-75 and HOSE-12 are counted as those parts, with no query.
- **One part that's listed under two punctuations is two parts.** If parts.csv has both 04465-26420
  and 0446526420, their stock is split, and a `does not fit` row typed the second way doesn't narrow
  the first. No query points out the likeness. This bears on the open question in NOTES.md.
- **Earlier results that are cut short can give untrue changes.** If the last count in
  opening_stock.csv is cut from 40 to 4, the run says `Recount A from 4 to 40`. If family_vehicles.csv
  has lost its rows, it says that F0001 gains years that it always had.
- **A thousands comma can lose stock.** Under `part,count,comment`, the row `A,1,200` opens A at 1,
  since 200 is taken for the comment.

### What else was tried, with no bug found
- 10,000 random books with retyped numbers, through the built program, against a model written for
  this review. Of these, 7,960 were accepted, 5,463 of them with `--since`. The refusals, families,
  years, contents, stock, offers, codes and changes all agreed. The model sets aside a loose part
  given for a kit, as the program does, and a separate check found the bug above in 81 books.
- Numbers with accents, case pairs such as ß and SS, odd spaces, lookalike dashes, leading zeros, only
  separators, or two matches. Retyped rows in which a part replaces itself or a kit lists it twice.
- Byte-order marks, CR and CRLF, Latin-1 and UTF-16, ditto and inch marks, repeated headers and
  columns, empty files, and malformed and largest counts.
- Folders reached by links, results inside the book or the earlier results, a results folder that's
  taken, four runs at once into one folder, odd paths, and a full standard output.
- Books of 100,000 parts, with as many mistakes or one long loop, a part that replaces 20,000, and a
  kit of 5,000. The slowest took about 5 seconds, and none took over 400 MB.
