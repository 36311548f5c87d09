# Reviews

## 2027-01-08, of bea8ff3

### Bug: a one-way replacement is turned around when the old part is a kit
An old kit is replaced by a loose part, and a copy is listed as the same as both. These are the rows
under each file's usual header:

    vehicles.csv      Hiace,2005,2018
    parts.csv         OLD,
                      NEW,
                      COPY,
                      SEAL,
    fits.csv          COPY,fits,Hiace,,
    replacements.csv  NEW,replaces,OLD,,,
                      COPY,same as,OLD,,,
                      COPY,same as,NEW,,,
    kits.csv          OLD,SEAL,1
                      OLD,COPY,1
    stock.csv         OLD,3

**The right answer** is to report replacements.csv:2, exit with 1 and write nothing, as the program
does if kits.csv has no rows. README.md says that a chain that leads back against a one-way row is a
mistake, "as when a copy is the `same as` both an old part and its replacement". Rule 5 in NOTES.md
says that the mechanic's list never turns a one-way replacement around. NOTES.md does keep NEW from
being offered for the kit, but nothing there allows the reverse.

**The program** exits with 0, and tells the mechanic to fit OLD for the part that replaced it:

    Need F0001: NEW or COPY, 0 in stock
      Fit kit F0003: OLD, 3 in stock
        one way only: Hiace 2005-2018

The entry has no warning. The queries about these rows say only that NEW and COPY aren't offered for
OLD. Without `OLD,COPY,1` the offer is still made, with a warning only about the kit's contents. It
also happens along a longer chain: with `MID,replaces,OLD`, `NEW,replaces,MID` and `OLD,same as,NEW`,
the kit is offered for both of its successors.

### Gaps for the owner to decide
I saw each of these, and each run exited with 0. None is counted as a bug. Earlier tickets asked for
or accepted the first four.
- **A retired code can be given out again.** Drop part B, so that F0002 is retired. Lose retired.csv,
  or cut it back to its header, and add part C. The next run says `Add C to F0002`, with no warning.
- **An exception can cancel all of a one-way row.** With two vehicles, and parts that fit only the
  Hiace, `B,replaces,A,,,` and `A,same as,B,Hiace,,` put A and B in one family, with no query.
- **A kit can be offered on years that its contents don't fit.** KIT replaces OLD, which fits
  2005-2018, and holds a part that fits 2010-2018. If KIT has its own `fits` row for all those years,
  or the part inside is a copy with none, the mechanic is told to fit it on 2005-2018. Only
  queries.txt gives the years at risk.
- **A dot or a slash that gives a size is ignored too.** If parts.csv has FUSE-7.5 and HOSE-1/2, stock
  rows for the unlisted FUSE-75 and HOSE-12 are counted as those parts, with no query.
- **One part that's listed under two punctuations is two parts.** If parts.csv has both 04465-26420
  and 0446526420, their stock is split, and a `does not fit` row typed the second way doesn't narrow
  the first. No query points out the likeness. This bears on the open question in NOTES.md.
- **Earlier results that are cut short can give untrue changes.** If the last count in
  opening_stock.csv is cut from 40 to 4, the run says `Recount A from 4 to 40`. If family_vehicles.csv
  has lost its rows, it says that F0001 gains years that it always had.
- **A thousands comma can lose stock.** Under `part,count,comment`, the row `A,1,200` opens A at 1,
  since 200 is taken for the comment.

### What else was tried, with no bug found
- 10,000 random books with retyped numbers, through the built program, against a model written for
  this review. Of these, 7,960 were accepted, 5,463 of them with `--since`. The refusals, families,
  years, contents, stock, offers, codes and changes all agreed. The model sets aside a loose part
  given for a kit, as the program does, and a separate check found the bug above in 81 books.
- Numbers with accents, case pairs such as ß and SS, odd spaces, lookalike dashes, leading zeros, only
  separators, or two matches. Retyped rows in which a part replaces itself or a kit lists it twice.
- Byte-order marks, CR and CRLF, Latin-1 and UTF-16, ditto and inch marks, repeated headers and
  columns, empty files, and malformed and largest counts.
- Folders reached by links, results inside the book or the earlier results, a results folder that's
  taken, four runs at once into one folder, odd paths, and a full standard output.
- Books of 100,000 parts, with as many mistakes or one long loop, a part that replaces 20,000, and a
  kit of 5,000. The slowest took about 5 seconds, and none took over 400 MB.

## 2027-01-08, a second review, of 18290f9
The code is the same as in the review above. In these books, vehicles.csv has just `Hiace,2005,2018`,
parts.csv lists the parts that are named, and a file that isn't shown has only its header.

### The bug above is still there, and it reaches the families too
An old kit is replaced by a loose part, and that by a new kit. Another row calls the kits the same.

    fits.csv          OLD,fits,Hiace,,
                      MID,fits,Hiace,,
    replacements.csv  MID,replaces,OLD,,,
                      NEW,replaces,MID,,,
                      OLD,same as,NEW,,,
    kits.csv          OLD,SEAL,1
                      NEW,SEAL,1

**The right answer** is to report replacements.csv:2, exit with 1 and write nothing, as the program
does if kits.csv has no rows, since a chain leads back against a one-way row.

**The program** exits with 0, and puts OLD and NEW in one family, F0003. So the stock system itself
would hand out the old kit for its successor. No query mentions the `same as` row.

### New bug, minor: a kit isn't queried when a copy inside it fits no vehicle
A kit holds a copy of a part that has been found not to fit, which leaves the copy with no vehicle.

    fits.csv          PUMP,fits,Hiace,,
                      ORIG,fits,Hiace,,
                      ORIG,does not fit,Hiace,,
    replacements.csv  COPY,same as,ORIG,,,
                      KIT,replaces,PUMP,,,
    kits.csv          KIT,PUMP,1
                      KIT,COPY,1

**The right answer** has a query at kits.csv:3, that COPY would be fitted with KIT on Hiace 2005-2018.
NOTES.md says that a kit that fits more than a part inside it "is queried at the row that packs the
part", and README.md says that the queries are the only place where this shows. If the
`does not fit` row ends at 2017, the program does make that query, for 2005-2017.

**The program** exits with 0, and tells the mechanic to fit KIT for PUMP on 2005-2018, with no
warning. No query names KIT or kits.csv, so ruling out one more year takes the kit's query away.
The queries say only that ORIG and COPY fit no known vehicle, and so are each in a family alone.
A test in src/queries.tests expects no kit query for a part with no records at all, but NOTES.md makes
no such exception, and here the book has a row against the fit.

### More gaps for the owner to decide
I saw each of these, and each run exited with 0. None is counted as a bug.
- **A sheet that's cut short can give a part more years.** If the last row of fits.csv,
  `A,fits,Hiace,2005,2009`, is cut after its last comma, A fits 2005-2018, with no query.
- **Stock rows that are pasted twice are counted twice.** With the example's ten rows repeated, it
  opens at 198 and not 99, with no new query.
- **A copy can join two parts that a direct row can't.** NEW fits from 2010, and replaces OLD only up
  to 2009. OLD has no `fits` rows. `OLD,same as,NEW,,,` is refused as a clash, but a COPY that's the
  same as both puts all three in one family. The only query says that the one-way row isn't used.
- **A chain from a kit stops at a loose part.** If loose MID replaces kit OLD, and kit NEW replaces
  MID, NEW isn't offered for OLD, though all three fit and NEW holds all that OLD does. The query says
  only that MID isn't. Nor are two kits with the same contents offered for each other when each is
  the `same as` their pump.
- **A boxed substitute looks out of stock.** If NEW replaces OLD, and all 40 of NEW are in four boxes,
  OLD's entry says only that NEW has `0 in stock`. The boxes show under NEW's own entry.
- **Time and memory depend on the fits, and not only on the parts.** README.md gives 2 seconds and
  300 MB for 100,000 parts. With each fitting 20 of 60 vehicles, where the test's fit 3, they took 31
  seconds and 1.8 GB. Only 100 parts took 34 seconds, when their `same as` rows were written out for
  each of 500 vehicles whose fits change every year. For 60 vehicles, that took half a second.

### What else was tried, with no bug found
- 2,000 random books of 25 to 70 parts, with no loops, against a new model. The families and the whole
  text of the queries and the mechanic's list agreed, including their order. The model leaves out the
  query above, as the program does. With every sheet's rows shuffled, `--since` found no changes.
- 20,000 damaged copies of the example or its results: cut short, with rows repeated, or with stray
  quotes, commas, line ends and digits. None panicked, and no refused run wrote anything. The 2,745
  that were accepted had the right stock total, and their results were read back with no changes.
- 40 runs that were sent a signal while saving. The results were whole or absent, and where absent, a
  second run saved them. Also a save stopped by a limit on file size, and 100 runs while stock.csv
  was being replaced.
- A pipe or a folder in a sheet's place, `--since` in each position, twice, or with another book's
  results, folders named like options, and a private results folder, which stayed private.
- Rings of 1, 3 and 100,000 kits, 33,333 separate loops, one part in 20,000 kits, and a cell of 6 MB.
