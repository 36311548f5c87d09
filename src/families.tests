import ./samples { Sample }

fn families_in(sample: Sample) -> List<Text> {
  read = sample.book()
  catalog_of(read, bands.bands_of(read)).families.map(family => {
    numbers = family.parts.map(part => "{read.parts[part].number}").join("=")
    "{numbers}: {family.vehicles.map(span => read.span_label(span)).join(", ")}"
  })
}

test "copies share their original's family, and its one-way replacement doesn't" {
  sample = Sample {
    fits: ["A,fits,Hiace,,"],
    replacements: ["B,same as,A,,,", "C,same as,B,,,", "D,replaces,A,,,"],
  }

  expect families_in(sample) == ["A=B=C: Hiace 2005-2015", "D: Hiace 2005-2015"]
}

test "one year's difference in fit keeps equivalents apart" {
  sample = Sample {
    parts: ["A,", "B,"],
    fits: ["A,fits,Hiace,,", "B,does not fit,Hiace,2010,2010"],
    replacements: ["B,same as,A,,,"],
  }

  expect families_in(sample) == ["A: Hiace 2005-2015", "B: Hiace 2005-2009, Hiace 2011-2015"]
}

test "parts that fit the same vehicles have to swap on every one of them" {
  var sample = Sample {
    parts: ["A,", "B,"],
    fits: ["A,fits,Hiace,,", "A,fits,Caravan,,", "B,fits,Hiace,,", "B,fits,Caravan,,"],
    replacements: ["B,same as,A,Hiace,,"],
  }

  expect families_in(sample).size == 2
  sample.replacements.push("B,same as,A,Caravan,,")
  expect families_in(sample) == ["A=B: Hiace 2005-2015, Caravan 2001-2012"]
}

test "parts that fit nothing stay apart" {
  expect families_in(Sample { replacements: ["B,same as,A,,,"] }) == ["A: ", "B: ", "C: ", "D: "]
}
