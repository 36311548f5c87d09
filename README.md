# partsbook
Remodels a repair yard's parts book into stock families whose members are fully interchangeable.
One-way replacements, kits and parts that fit different years are kept apart, and what they can do
for each other goes on a list for the mechanics.

Build it with `stet build`, which writes tmp/main. Then give it a book and a new or empty folder:

    $ tmp/main example tmp/results
    Parts:          11
    Families:       10
    Opening stock:  99
    Queries:        4

It exits with 1 if the book has mistakes, which it lists by file and line, with 2 for a wrong
command or a sheet that can't be read, and with 3 if the results can't be saved.

## The book
A book is a folder of six CSV files in UTF-8, as in [example/](example). All six have to be there,
even if some have only a header. Any of them may have a `comment` column too, which isn't read.

| File | Columns | A row says |
|-|-|-|
| vehicles.csv | `vehicle,from,to` | A vehicle and its model years. If the engine or the drive affects the fit, list each variant as a vehicle. |
| parts.csv | `part,description` | A maker's number, a copy or a kit. |
| fits.csv | `part,fit,vehicle,from,to` | The part `fits`, or `does not fit`. An empty year is the vehicle's first or last. |
| replacements.csv | `part,relation,other,vehicle,from,to` | The part `replaces` the other (one way), or is the `same as` it (both ways). Name a vehicle, with or without years, to restrict the row to it. |
| kits.csv | `kit,part,quantity` | The kit holds this many of the part, which may be another kit. |
| stock.csv | `part,count` | Loose pieces of a part, or whole boxes of a kit. Don't count inside the boxes. |

- A part with `fits` rows fits only what they list. One with none fits wherever a part that it
  replaces does, along a chain of any length. `does not fit` overrides both.
- A chain counts for a model year only if every part in it fits that year.
- Parts share a family when they fit just the same model years, and can replace each other on all of
  them. Kits also have to hold the same quantities of the same families.
- A chain that leads back against a one-way row is a mistake, as when a copy is the `same as` both
  an old part and its replacement. Correct a row, or add one that says the swap does go both ways.

## The results
| File | Has |
|-|-|
| families.csv | Each part's family, and whether it's loose or a kit |
| family_vehicles.csv | Each family's vehicles and years |
| kit_contents.csv | How many of each family a kit holds |
| opening_stock.csv | Each part's count, with its family |
| mechanics_list.txt | The substitutions between families, and the kits that can be opened for a part |
| queries.txt | Parts with no vehicle, and rows that couldn't be followed in full |

An entry in the mechanic's list looks like this:

    Need F0001: 04465-26420 or KP-2642 (Front brake pads, Toyota), 16 in stock
      Fit F0003: 04465-26422 (Front brake pads, Toyota, latest), 6 in stock
        one way only: Hiace diesel 2008-2018, Hiace petrol 2005-2018

## What's proved, and what's tested
These are proved of the separate steps, for the book as it has been read:
- A part is taken to fit a model year only by its own row, or by a chain of replacements that ends
  at such a row. It's never taken to fit a year for which it has a `does not fit` row.
- Years are divided with no gap or overlap, and no range that's given begins or ends inside a piece.
  Joining pieces up again neither gains a year nor loses one.
- Within a range of years, parts are grouped only if a chain of two-way rows joins them. Parts share
  a family only if they're in the same group wherever either is in one.
- No family has both a kit and a loose part.
- Each part's count is the sum of its own stock rows, so a kit adds nothing to its contents, and the
  total doesn't change.

The rest is only tested: reading the sheets, passing each step's answer to the next, and writing the
files. So is that no part, fit or possible family is missed, as well as comparing kits' contents,
refusing loops and the mechanic's list. The CSV files and that list are compared with a slow, plain
model on thousands of random books. The queries have example tests. Saving is tested under simulated
crashes, disk failures and two runs at once.

A made-up book of 100,000 parts takes about 2 seconds and 300 MB. The mechanic's list has an entry
for each pair in a chain, so it grows with the square of a chain's length.
