# partsbook
A repair yard lists the same part under makers' numbers, copies and later replacements. Its new
stock system wants families, and assumes that everything in a family is fully interchangeable.

partsbook reads the yard's parts book, and writes those families with their opening stock. It keeps
one-way replacements, kits and parts that fit different years apart, and puts what they can do for
each other on a list for the mechanics.

## Making the families
Build the program with `stet build`, which writes tmp/main. Then give it a book, which is a folder
of [six CSV files](#writing-the-book), and a new or empty folder for the results:

    $ tmp/main example tmp/results
    Parts:          11
    Families:       10
    Opening stock:  99
    Queries:        4

It saves four files for the stock system to import, and two for people to read:

| File | What it has |
|-|-|
| families.csv | Each part's family, and whether it's loose or a kit |
| family_vehicles.csv | Each family's vehicles and years |
| kit_contents.csv | How many of each family a kit holds |
| opening_stock.csv | Each part's count, with its family |
| mechanics_list.txt | The substitutions between families, and the kits that can be opened for a part |
| queries.txt | The places where the book was read cautiously, for the yard to check |

A mechanic looks in the list when the part that's needed isn't on the shelf:

    $ head -n 7 tmp/results/mechanics_list.txt
    MECHANIC'S LIST
    Parts of one family swap freely. These are the other ways to get a job done.
    Use a substitute only on the vehicles shown. Stock is as it was at the opening count.

    Need F0001: 04465-26420 or KP-2642 (Front brake pads, Toyota), 16 in stock
      Fit F0003: 04465-26422 (Front brake pads, Toyota, latest), 6 in stock
        one way only: Hiace diesel 2008-2018, Hiace petrol 2005-2018

Read the [queries](#what-is-queried) before you label the shelves, since each may call for a
correction:

    $ head -n 2 tmp/results/queries.txt
    BOX-17 isn't known to fit any vehicle, so it's in a family alone
    replacements.csv:6: 16100-39485 is a loose part, so it isn't offered for the kit TBK-2KD

If the book or the earlier results have mistakes, the program lists them by file and line, writes
nothing and exits with 1. It exits with 2 for a wrong command or a file that can't be read, and with
3 if the results can't be saved, as when their folder already has something in it.

## Correcting the book
A plain run numbers the families afresh. So once the shelves are labeled, always give the last
results with `--since`, and the families keep their codes wherever they can. Those results are only
read.

[example-corrected/](example-corrected) is the example after two corrections. NEW-1 has been put
first in parts.csv, and KP-2642's `same as` row has become `replaces`. The run says what to change
on the shelves:

    $ tmp/main example-corrected tmp/results-2 --since tmp/results
    Parts:          12
    Families:       12
    Opening stock:  99
    Queries:        5
    Changes:        2
    Move 04465-26420 from F0001 to F0012, 2 in stock
    Add NEW-1 to F0011, 0 in stock

It saves two more files. changes.txt has the lines that are printed after the summary, and
retired.csv lists every code that has been retired so far.

The next run goes on from those results, and so on. Here nothing more has changed:

    $ tmp/main example-corrected tmp/results-3 --since tmp/results-2
    Parts:          12
    Families:       12
    Opening stock:  99
    Queries:        5
    Changes:        0

Always give the results that the shelves are labeled by, and keep their files together. An older
folder doesn't know of the codes that were given out since, and one without retired.csv is taken to
have retired none.

## Writing the book
A book is a folder of six CSV files in UTF-8, as in [example/](example). All six have to be there,
even if some have only a header. Any of them may have a `comment` column too, which isn't read.
A line break inside any cell is a mistake, even in a comment, since two ditto marks (`"`) would
otherwise hide the rows between them.

| File | Columns | What a row says |
|-|-|-|
| vehicles.csv | `vehicle,from,to` | The vehicle was made in these model years. If the engine or the drive affects the fit, list each variant as a vehicle. |
| parts.csv | `part,description` | The yard has this maker's number, copy or kit. |
| fits.csv | `part,fit,vehicle,from,to` | The part `fits`, or `does not fit`. An empty year is the vehicle's first or last. |
| replacements.csv | `part,relation,other,vehicle,from,to` | The part `replaces` the other (one way), or is the `same as` it (both ways). Name a vehicle, with or without years, to restrict the row to it. |
| kits.csv | `kit,part,quantity` | The kit holds this many of the part, which may be another kit. |
| stock.csv | `part,count` | The yard has this many loose pieces of a part, or whole boxes of a kit. A part's rows are added up. |

### Slips that it can't catch
These can get through without being refused or queried, so check for them yourself.
- **Don't count inside the boxes.** Those pieces would be taken for loose ones.
- **Write counts with no thousands comma.** If stock.csv has a comment column, the row `A,1,200`
  counts 1 of A, and takes 200 for the comment.
- **Stock rows that are pasted twice are counted twice.**
- **A sheet that's cut short may be read as it stands.** If `A,fits,Hiace,2005,2009` is cut after
  its last comma, A fits up to the Hiace's last year.
- **Earlier results that are cut short can give untrue changes.** If a count of 40 is cut to 4, the
  run says `Recount A from 4 to 40`. If family_vehicles.csv has lost rows, a family is said to gain
  years that it always had.
- **A dot or a slash that gives a size is ignored.** If parts.csv lists FUSE-7.5 but not FUSE-75,
  a row about FUSE-75 is taken for FUSE-7.5. List both to keep them apart.

## The rules in detail
### What fits, and what shares a family
- A part with `fits` rows fits only what they list. One with none fits wherever a part that it
  replaces does, along a chain of any length. `does not fit` overrides both.
- A chain counts for a model year only if every part in it fits that year.
- Parts share a family when they fit just the same model years, and can replace each other on all of
  them. Kits also have to hold the same quantities of the same families.
- Parts that swap on only some years stay in separate families, and those years go on the mechanic's
  list. A part that fits nothing keeps its stock, in a family alone.

### Kits
- Being packed together gives no vehicles to a kit or to its contents, and a kit doesn't fit where
  anything inside it has a `does not fit` row.
- A kit with no `fits` rows doesn't take a model year from a part that it replaces if something
  inside it, at any depth, has `fits` rows that leave the year out. This has two limits: a kit with
  `fits` rows of its own keeps them, and a part inside with none doesn't narrow its kit. In both
  cases the kit may fit more than its contents, which shows only in the queries.
- A loose part never stands in for a kit, even if a row says so. It takes no years from the kit, and
  passes no offer along for it. So if a loose part replaces an old kit, and a new kit replaces that
  part, the new kit isn't offered for the old. Nor are two kits offered for each other just because
  each is the `same as` their pump.
- What's inside kits counts in no stock figure, and doesn't affect the order of the offers. If a kit
  that's in stock holds a part of the offered family, at any depth, the offer's last line is one
  such as `also packed in kits: see F0003`, whatever that kit fits. That family's own entry says
  which kits to open.

### Rows that contradict each other
- Two opposite `replaces` rows mean both ways, on the years that both cover.
- A `same as` row and a `replaces` row about the same two parts are a mistake if they share a model
  year. The one exception is a `same as` row whose years all lie within the other's, and are fewer,
  as in "one way, except on the Caravan". A row with no vehicle covers every year of every vehicle.
  This has a limit: rows are compared in pairs. So several exceptions may together cover all of a
  `replaces` row, or one may cover every year that the parts fit. The parts can then share a family,
  with no query.
- A chain that leads back against a one-way row is a mistake, as when a copy is the `same as` both
  an old part and its replacement. Correct a row. Or if the swap does go both ways, add the opposite
  `replaces` row, with the same vehicle and years as the one that's reported. This has a limit too:
  if the one-way row is only for years that the parts don't fit, such a copy can put all three in
  one family, and the only query says that the row isn't used.
- A row in which a loose part `replaces` a kit counts in that check like any one-way row, on years
  where no row says the reverse: a chain may lead back against it, or pass through it. Where a kit
  and a loose part swap both ways, only the kit for the loose part counts, and never as a one-way
  row. So a kit may be the `same as` both an old pump and its replacement.

### What is queried
- A part is queried if it fits no vehicle.
- A row of replacements.csv is queried if it gives a loose part for a kit, or if it names a
  vehicle and the replaced part fits none of the row's years.
- It's also queried for the years that the replaced part fits and the replacement doesn't, including
  those that a kit can't take because of its contents. A `does not fit` row for the replacement, or
  for something inside it, settles that query.
- A kit that fits more than a part inside it, at any depth, is queried at the row that packs the
  part, even if the part fits nothing. The exception is a part or an inner kit with no `fits` row
  and no row in replacements.csv, such as a plain washer, whatever `does not fit` rows it has.
- A number in parts.csv is queried at its own line if it matches an earlier one, and the query names
  the first that it matches. It may be one part that was listed twice, with its stock and its rows
  split between the two.

### How numbers are matched
In fits.csv, replacements.csv, kits.csv and stock.csv, type a part's or a kit's number however the
box prints it. It names a part in parts.csv if the two are the same apart from their case and their
separators, which are the hyphen (`-`), the dot, the slash (`/`) and spaces. So `kp2642`, `KP 2642`
and `KP/26.42` all name KP-2642. The results spell it as parts.csv does.

Every other character counts, and so do leading zeros: `KP_2642` isn't KP-2642, and `446526420`
isn't 04465-26420. A number that names no part is a mistake.

Punctuation does count in vehicle names, and in parts.csv itself:
- If parts.csv lists both AB-12 and AB1-2, they're two parts, and each has to be punctuated as it is
  there. `AB12` could be either, so it's a mistake, which lists them both.
- If you punctuate a number anew in parts.csv, `--since` reports one part dropped and another added.

### Which codes are kept
A code can go to a family of its kind, loose or kit, that has a part that bore it. When families
split or merge, the match whose shared parts have the most stock today comes first, then the one
with the most such parts, then the lowest code, and then a plain run's first family. The other
families count on from the highest code so far, and a code that no family takes is retired for good.

There are eight kinds of change. They come in this order, and the last three are only about codes
that were kept:

| A line such as | Says that |
|-|-|
| `Move KP from F0001 to F0011, 14 in stock` | The part has another code. |
| `Add NEW to F0012, 4 in stock` | The part is new. |
| `Drop OLD from F0002, had 3` | The part is no longer in the book. |
| `Recount KP from 10 to 14` | The part's count has changed. |
| `Retire F0002` | No family has taken the code. |
| `F0003 loses Hiace 2005-2007` | The family no longer fits these years. |
| `F0003 gains Caravan 2010` | The family now fits these years. |
| `F0010 holds 2 of F0006, not 1` | The kit's contents have changed. |

## Time and memory
A made-up book of 100,000 parts that fit 3 vehicles each takes about 3 seconds and 330 MB. With
`--since` it takes about a second more, and 340 MB.

Both grow with the fits. When the same parts fit 20 vehicles each, they took between 17 and 30
seconds on a busy machine, and 1.8 GB. Rows that are repeated for each vehicle are slow too: just
100 parts took 27 seconds, when their `same as` rows were written out for each of 500 vehicles whose
fits change every year. The mechanic's list has an entry for each pair in a chain, so it grows with
the square of a chain's length.

## What's proved, and what's tested
What's proved holds for every book, and what's tested holds for the books that were tried.
`stet prove` checks the proofs, and `stet test --scripts` runs the tests.

The proofs are about working out the answers. Reading the files, and writing the answers out as
text, are only tested, except where this says otherwise.

These are proved of the families and the substitutions. The claims are on `remodel` in
[src/remodel.stet](src/remodel.stet). [src/meaning.stet](src/meaning.stet) defines "fits" and
"can replace" from the book's rows, and [src/replacements.stet](src/replacements.stet) says which
rows a chain may follow.
- A family has just the model years that the records support for each of its parts. No part gains
  one or loses one.
- On each of those years, every part in the family can replace every other. A part that fits nothing
  is in a family alone.
- Each part is in exactly one family. Its count is the sum of its own stock rows, so a kit adds
  nothing to its contents, and the families' stock adds up to the stock sheet's.
- No family has both a kit and a loose part. Every kit in a family holds just the quantities that
  the family lists.
- One family is offered for another on just the years where a chain allows it, and then any part of
  the one can replace any of the other. It's marked "either way" only if a chain leads back too.
- No family and no substitution goes against a `does not fit` row, or gives a loose part for a kit.
- No family and no substitution turns a one-way row around. A `replaces` row is one way on the years
  where no row says the reverse, whether its parts are kits or loose.
- A kit with no `fits` rows never gets a model year that the `fits` rows of something inside it
  leave out.
- An accepted book has no `same as` row that shares a model year with a `replaces` row about the
  same parts, unless it's a narrower exception to that row. It's proved in
  [src/clashes.stet](src/clashes.stet) that this check refuses no other book.

These are proved of looking up a part's number. The claims are on `PartNumbers.part_in` in
[src/part_numbers.stet](src/part_numbers.stet).
- A number is only taken for a part that it matches. That matching ignores case and separators, and
  nothing else, is only tested.
- One that's punctuated as in parts.csv names that part. Any other is accepted just when it matches
  exactly one part.

These are proved of going on from an earlier run. The claims are on `revise` in
[src/revision.stet](src/revision.stet). They cover only the codes in the results that you give, so a
retired code can be used again if retired.csv is missing or has lost rows.
- The families, and their vehicles, stock and substitutes, are the same as in a plain run.
- No two families share a code. An earlier code only goes to a family of its kind with a part that
  last bore it, and never once retired. Any other code is higher than all the earlier ones.
- A family only gets a new code if every code that it could have kept went to another family.
- The retired codes are just the earlier run's, and the codes that no family took.
- The changes give every difference in a part's code or count, or a kept code's vehicles or
  contents, and nothing untrue. Comparing the two runs is proved. Collecting today's codes, counts,
  vehicles and contents for that comparison is only tested.

It's also proved that the command starts at most one save, of just the files of a book that it has
accepted, and exits with 1 if the book or the earlier results are refused and with 3 if the save
fails.

The rule about one-way rows relies on a library that finds loops. Its answer is checked on every
run, and if the check failed, the run would panic and write nothing.

The following are only tested:
- The rest of reading the sheets' text into a book, which includes refusing a line break in a cell,
  and laying the answers and the mistakes out as text.
- That a row means the same however its numbers are typed, and that the results spell them as
  parts.csv does.
- That the command reads the folders that you name, and goes on from the earlier run whenever you
  give `--since`.
- That a good book is accepted, and that a run ends without a panic.
- That a book is refused when the chain that leads back gives a loose part for a kit. No family or
  substitution follows such a chain.
- That parts which could share a family do, and that "one way only" is never said of a swap that
  works both ways.
- The families' numbers, the queries, the summary, and the mechanic's list's order, stock figures
  and advice on kits, including which offers are also packed in them.
- The warning when a kit is offered for a part that it doesn't hold, and the query when a kit fits a
  year that a part in it doesn't. [The rules for kits](#kits) say when that can happen.
- Reading the earlier results, and refusing just those with mistakes.
- Which family wins a code, which new code each of the others gets, and the changes' order and
  wording, which includes joining consecutive years on one line.
- That the files are saved, that the folder appears whole or not at all, and that it overwrites
  nothing. This is tried under simulated crashes, disk failures and two runs at once.

The whole text of all six files and the summary is compared with a slow, plain model's, on thousands
of random books. Each has six parts, and two or three vehicles with their own years. So are all
eight files, as such books are corrected five times over, each time going on from the last results.
A script runs this page's examples, and compares what they print.
