import ./samples { Sample }

// Describes the bands that have parts, with = between the parts of a group.
fn bands_in(sample: Sample) -> List<Text> {
  read = sample.book()
  bands_of(read).filter(band => not band.groups.is_empty()).map(band => {
    groups = band.groups.map(group => group.map(part => "{read.parts[part].number}").join("="))
    "{read.span_label(band.span)}: {groups.join(" ")}"
  })
}

test "years are divided where the fit differs" {
  sample = Sample {
    fits: ["A,fits,Hiace,,2012", "B,fits,Hiace,2008,", "B,does not fit,Hiace,2010,2010"],
    replacements: ["A,same as,B,,,"],
  }

  expect bands_in(sample) == [
    "Hiace 2005-2007: A",
    "Hiace 2008-2009: A=B",
    "Hiace 2010: A",
    "Hiace 2011-2012: A=B",
    "Hiace 2013-2015: B",
  ]
}

test "a one-way replacement joins a group only on the years that it's returned" {
  sample = Sample {
    fits: ["A,fits,Hiace,,", "A,fits,Caravan,,"],
    replacements: ["B,replaces,A,,,", "A,replaces,B,Hiace,,2007"],
  }

  expect bands_in(sample)
    == ["Hiace 2005-2007: A=B", "Hiace 2008-2015: A B", "Caravan 2001-2012: A B"]
}

test "copies swap through their original, but only where the original fits" {
  sample = Sample {
    fits: ["A,fits,Hiace,,2010", "B,fits,Hiace,,", "C,fits,Hiace,,"],
    replacements: ["B,same as,A,,,", "C,same as,A,,,"],
  }

  expect bands_in(sample) == ["Hiace 2005-2010: A=B=C", "Hiace 2011-2015: B C"]
}
