import ./samples { Sample }

fn families_in(sample: Sample) -> List<Text> {
  read = sample.book()
  catalog_of(read, bands.bands_of(read)).families.map(family => {
    numbers = family.parts.map(part => "{read.parts[part].number}").join("=")
    "{numbers}: {read.spans_label(family.vehicles)}"
  })
}

test "copies share their original's family, and its one-way replacement doesn't" {
  sample = Sample {
    fits: ["A,fits,Hiace,,"],
    replacements: ["B,same as,A,,,", "C,same as,B,,,", "D,replaces,A,,,"],
  }

  expect families_in(sample) == ["A=B=C: Hiace 2005-2015", "D: Hiace 2005-2015"]
}

test "one year's difference in fit keeps equivalents apart" {
  sample = Sample {
    parts: ["A,", "B,"],
    fits: ["A,fits,Hiace,,", "B,does not fit,Hiace,2010,2010"],
    replacements: ["B,same as,A,,,"],
  }

  expect families_in(sample) == ["A: Hiace 2005-2015", "B: Hiace 2005-2009, Hiace 2011-2015"]
}

test "parts that fit the same vehicles have to swap on every one of them" {
  var sample = Sample {
    parts: ["A,", "B,"],
    fits: ["A,fits,Hiace,,", "A,fits,Caravan,,", "B,fits,Hiace,,", "B,fits,Caravan,,"],
    replacements: ["B,same as,A,Hiace,,"],
  }

  expect families_in(sample).size == 2
  sample.replacements.push("B,same as,A,Caravan,,")
  expect families_in(sample) == ["A=B: Hiace 2005-2015, Caravan 2001-2012"]
}

test "parts that fit nothing stay apart" {
  expect families_in(Sample { replacements: ["B,same as,A,,,"] }) == ["A: ", "B: ", "C: ", "D: "]
}

test "a kit is never the equal of a loose part, and doesn't join its contents together" {
  sample = Sample {
    parts: ["Kit,", "Pump,", "Belt,"],
    fits: ["Kit,fits,Hiace,,", "Pump,fits,Hiace,,", "Belt,fits,Hiace,,"],
    replacements: ["Kit,same as,Pump,,,", "Belt,same as,Kit,,,"],
    kits: ["Kit,Pump,1", "Kit,Belt,1"],
  }

  expect families_in(sample)
    == ["Pump: Hiace 2005-2015", "Belt: Hiace 2005-2015", "Kit: Hiace 2005-2015"]
}

test "kits share a family only if they hold as much of the same families" {
  sample = Sample {
    parts: ["K,", "L,", "M,", "N,", "A,", "B,", "C,"],
    fits: ["K,fits,Hiace,,", "A,fits,Hiace,,", "C,fits,Hiace,,"],
    replacements: ["B,same as,A,,,", "L,same as,K,,,", "M,same as,K,,,", "N,same as,K,,,"],
    kits: ["K,A,2", "K,C,1", "L,C,1", "L,A,1", "L,B,1", "M,A,1", "M,C,1", "N,A,2"],
  }

  expect families_in(sample).map(line => "{line.cut(':').0}") == ["A=B", "C", "K=L", "M", "N"]
}
