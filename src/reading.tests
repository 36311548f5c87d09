import ./runs { mistakes_in }
import ./samples { Sample }

test "names match in any case, and an empty year is the vehicle's first or last" {
  read = Sample { fits: ["a,Fits,HIACE,,2010", "b,does not fit,hiace,2012,"] }.book()
  expect read.vehicles[0].fits.map(note => note.years.label()) == ["2005-2010"]
  expect read.vehicles[0].misfits.map(note => note.years.label()) == ["2012-2015"]
  expect read.parts.map(part => part.has_own_fits) == [true, false, false, false]
}

test "mistakes in the names are reported before the rows that use them" {
  sample = Sample {
    vehicles: ["Hiace,2005,2015", "hiace,2001,2002", "NQR,05,12", "Rosa,2012,2005", "Urvan,2005,"],
    parts: ["A,", "a,"],
    fits: ["A,fits,NQR,,"],
  }

  expect mistakes_in(sample) == [
    "vehicles.csv:3: vehicle 'hiace' is listed twice",
    "vehicles.csv:4: '05' isn't a four-digit year",
    "vehicles.csv:5: the years 2012 to 2005 run backward",
    "vehicles.csv:6: the 'to' cell is empty",
    "parts.csv:3: part 'a' is listed twice",
  ]
}

test "a fit note that can't be understood is refused, and not skipped" {
  fits: List<Text> = [
    "Z,fits,Hiace,,",
    "A,does not fit,Hiase,,",
    "A,maybe,Hiace,,",
    "A,fits,Hiace,2004,",
    "A,fits,Hiace,2010,2009",
    "A,fits,,,",
  ]

  expect mistakes_in(Sample { fits }) == [
    "fits.csv:2: part 'Z' isn't in parts.csv",
    "fits.csv:3: vehicle 'Hiase' isn't in vehicles.csv",
    "fits.csv:4: the fit must be 'fits' or 'does not fit'",
    "fits.csv:5: 2004 is outside Hiace's years, 2005-2015",
    "fits.csv:6: the years 2010 to 2009 run backward",
    "fits.csv:7: the 'vehicle' cell is empty",
  ]
}

test "a replacement that can't be understood is refused, and not taken as unrestricted" {
  replacements: List<Text> = [
    "A,replaces,a,,,", "A,like,B,,,", "A,same as,B,,2008,", "A,same as,Z,,,",
  ]
  expect mistakes_in(Sample { replacements }) == [
    "replacements.csv:2: a part can't replace itself",
    "replacements.csv:3: the relation must be 'replaces' or 'same as'",
    "replacements.csv:4: the 'vehicle' cell is empty",
    "replacements.csv:5: part 'Z' isn't in parts.csv",
  ]
}

test "a kit is deeper than all that it holds" {
  read = Sample { kits: ["A,B,1", "A,D,1", "B,C,2"] }.book()
  expect read.parts.map(part => part.depth) == [2, 1, 0, 0]
}

test "a kit's quantities are whole, and each is given once" {
  expect mistakes_in(Sample { kits: ["A,B,0", "A,B,1.5", "A,B,2", "A,b,2"] }) == [
    "kits.csv:2: the quantity must be at least 1",
    "kits.csv:3: '1.5' isn't a whole number from 0 to 9223372036854775807",
    "kits.csv:5: line 4 already puts this part in this kit",
  ]
}

test "a kit can't be inside itself" {
  expect mistakes_in(Sample { kits: ["A,A,1"] })
    == ["kits.csv:2: a kit can't be inside itself: A holds A"]
  expect mistakes_in(Sample { kits: ["B,C,1", "A,B,1", "C,A,1"] })
    == ["kits.csv:3: a kit can't be inside itself: A holds B holds C holds A"]
}

test "a count that isn't exact is refused" {
  count = each("-1", "2.5", "1e3", "a few", "9223372036854775808", "99999999999999999999")
  expect mistakes_in(Sample { stock: ["A,{count}"] })
    == ["stock.csv:2: '{count}' isn't a whole number from 0 to 9223372036854775807"]
}

test "a 'same as' row can't cancel a 'replaces' row" {
  expect mistakes_in(Sample { replacements: ["B,replaces,A,Hiace,2005,2009", "A,same as,B,,,"] })
    == [
      "replacements.csv:3: this 'same as' row clashes with line 2, where B replaces A one way. "
        + "An exception to that row must cover only some of its model years, and no others",
    ]
}

// The part that each stock row was taken for, as parts.csv spells it.
fn counted_in(sample: Sample) -> List<Text> {
  read = sample.book()
  read.stock.map(row => "{read.parts[row.part].number}")
}

test "separators don't count, wherever they stand, in either number" {
  spellings: List<Text> = ["KP-2642", "kp2642", "KP 2642", "KP/26.42", "-KP2642.", "k - p//26..4 2"]
  listed = each(spellings)
  expect counted_in(Sample { parts: ["A,", "{listed},"], stock: ["{each(spellings)},1"] })
    == [listed]
}

test "any kind of space is a separator, and case doesn't count in any alphabet" {
  typed = each("öl\t7", "ÖL\u{a0}7", "Öl\u{202f}7", "O\u{308}L.7")
  expect counted_in(Sample { parts: ["OL-7,", "ÖL-7,"], stock: ["{typed},1"] }) == ["ÖL-7"]
}

test "leading zeros and other characters count, and the number is reported as it was typed" {
  typed = each(
    "446526420",
    "004465-26420",
    "04465-026420",
    "KP_2642",
    `KP\2642`,
    "KP\u{2013}2642",
    "kp-264",
    "KP 2642/0",
    "-",
  )
  expect mistakes_in(Sample {
    parts: ["04465-26420,", "KP-2642,"],
    stock: ["KP2642,3", "{typed},2"],
  }) == ["stock.csv:3: part '{typed}' isn't in parts.csv"]
}

test "of all the printable ASCII characters, just four are separators" {
  var ignored = ""
  for code in 32..127 {
    character = "{Char(u8(code))}"
    cell = "A{character}1".replace(`"`, `""`)
    if mistakes_in(Sample { parts: ["A1,"], stock: ["\"{cell}\",1"] }).is_empty() {
      ignored.add(character)
    }
  }

  expect ignored == " -./"
}

test "a number with nothing but separators names a part whose number is like that too" {
  expect counted_in(Sample { parts: ["A,", "--,"], stock: ["--,1", "/,1"] }) == ["--", "--"]
}

test "another spelling doesn't let a part replace itself, or be in a kit twice or inside itself" {
  parts: List<Text> = ["KP-2642,", "W 712/75,", "SK-1,"]
  expect mistakes_in(Sample { parts, replacements: ["KP2642,replaces,KP-2642,,,"] })
    == ["replacements.csv:2: a part can't replace itself"]
  expect mistakes_in(Sample { parts, kits: ["SK1,W71275,1", "SK-1,W712/75,2"] })
    == ["kits.csv:3: line 2 already puts this part in this kit"]
  expect mistakes_in(Sample { parts, kits: ["SK1,sk.1,1"] })
    == ["kits.csv:2: a kit can't be inside itself: SK-1 holds SK-1"]
}

test "parts that differ only in separators are each named by their own spelling" {
  parts: List<Text> = ["AB-12,", "AB1-2,", "AB12,", "AB 12,"]
  expect counted_in(Sample { parts, stock: ["ab1-2,1", "AB  12,1", "AB-12,1", "ab12,1"] })
    == ["AB1-2", "AB 12", "AB-12", "AB12"]
}

test "a number that could be several parts is refused in every column, and not guessed" {
  sample = Sample {
    parts: ["AB-12,", "C,", "AB1-2,", "A-B12,"],
    fits: ["ab12,fits,Hiace,,"],
    kits: ["ab12,C,1", "C,ab12,1"],
    replacements: ["ab12,replaces,C,,,", "C,replaces,ab12,,,"],
    stock: ["ab12,1"],
  }

  places: List<Text> = [
    "fits.csv:2", "kits.csv:2", "kits.csv:3", "replacements.csv:2", "replacements.csv:3",
    "stock.csv:2",
  ]
  message = "part 'ab12' could be AB-12 or AB1-2 or A-B12, so type it as parts.csv does"
  expect mistakes_in(sample) == places.map(place => "{place}: {message}")
}

test "punctuation counts in a vehicle's name" {
  name = each("CaravanE25", "Caravan-E25")
  expect mistakes_in(Sample { vehicles: ["Caravan E25,2001,2012"], fits: ["A,fits,{name},,"] })
    == ["fits.csv:2: vehicle '{name}' isn't in vehicles.csv"]
}
