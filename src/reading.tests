import ./samples { Sample }

fn mistakes_in(sample: Sample) -> List<Text> {
  _ = sample.book() catch refusal { return refusal.mistakes }
  []
}

test "names match in any case, and an empty year is the vehicle's first or last" {
  read = Sample { fits: ["a,Fits,HIACE,,2010", "b,does not fit,hiace,2012,"] }.book()
  expect read.vehicles[0].fits.map(note => note.years.label()) == ["2005-2010"]
  expect read.vehicles[0].misfits.map(note => note.years.label()) == ["2012-2015"]
  expect read.parts.map(part => part.has_own_fits) == [true, false, false, false]
}

test "mistakes in the names are reported before the rows that use them" {
  sample = Sample {
    vehicles: ["Hiace,2005,2015", "hiace,2001,2002", "NQR,05,12", "Rosa,2012,2005", "Urvan,2005,"],
    parts: ["A,", "a,"],
    fits: ["A,fits,NQR,,"],
  }

  expect mistakes_in(sample) == [
    "vehicles.csv:3: vehicle 'hiace' is listed twice",
    "vehicles.csv:4: '05' isn't a four-digit year",
    "vehicles.csv:5: the years 2012 to 2005 run backward",
    "vehicles.csv:6: the 'to' cell is empty",
    "parts.csv:3: part 'a' is listed twice",
  ]
}

test "a fit note that can't be understood is refused, and not skipped" {
  fits: List<Text> = [
    "Z,fits,Hiace,,",
    "A,does not fit,Hiase,,",
    "A,maybe,Hiace,,",
    "A,fits,Hiace,2004,",
    "A,fits,Hiace,2010,2009",
    "A,fits,,,",
  ]

  expect mistakes_in(Sample { fits }) == [
    "fits.csv:2: part 'Z' isn't in parts.csv",
    "fits.csv:3: vehicle 'Hiase' isn't in vehicles.csv",
    "fits.csv:4: the fit must be 'fits' or 'does not fit'",
    "fits.csv:5: 2004 is outside Hiace's years, 2005-2015",
    "fits.csv:6: the years 2010 to 2009 run backward",
    "fits.csv:7: the 'vehicle' cell is empty",
  ]
}

test "a replacement that can't be understood is refused, and not taken as unrestricted" {
  replacements: List<Text> = [
    "A,replaces,a,,,", "A,like,B,,,", "A,same as,B,,2008,", "A,same as,Z,,,",
  ]
  expect mistakes_in(Sample { replacements }) == [
    "replacements.csv:2: a part can't replace itself",
    "replacements.csv:3: the relation must be 'replaces' or 'same as'",
    "replacements.csv:4: the 'vehicle' cell is empty",
    "replacements.csv:5: part 'Z' isn't in parts.csv",
  ]
}

test "a kit is deeper than all that it holds" {
  read = Sample { kits: ["A,B,1", "A,D,1", "B,C,2"] }.book()
  expect read.parts.map(part => part.depth) == [2, 1, 0, 0]
}

test "a kit's quantities are whole, and each is given once" {
  expect mistakes_in(Sample { kits: ["A,B,0", "A,B,1.5", "A,B,2", "A,b,2"] }) == [
    "kits.csv:2: the quantity must be at least 1",
    "kits.csv:3: '1.5' isn't a whole number from 0 to 9223372036854775807",
    "kits.csv:5: line 4 already puts this part in this kit",
  ]
}

test "a kit can't be inside itself" {
  expect mistakes_in(Sample { kits: ["A,A,1"] })
    == ["kits.csv:2: a kit can't be inside itself: A holds A"]
  expect mistakes_in(Sample { kits: ["B,C,1", "A,B,1", "C,A,1"] })
    == ["kits.csv:3: a kit can't be inside itself: A holds B holds C holds A"]
}

test "a count that isn't exact is refused" {
  count = each("-1", "2.5", "1e3", "a few", "9223372036854775808", "99999999999999999999")
  expect mistakes_in(Sample { stock: ["A,{count}"] })
    == ["stock.csv:2: '{count}' isn't a whole number from 0 to 9223372036854775807"]
}

test "a 'same as' row can't cancel a 'replaces' row" {
  expect mistakes_in(Sample { replacements: ["B,replaces,A,Hiace,2005,2009", "A,same as,B,,,"] })
    == [
      "replacements.csv:3: this 'same as' row clashes with line 2, where B replaces A one way. "
        + "An exception to that row must cover only some of its model years, and no others",
    ]
}
