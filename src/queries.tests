import ./remodel
import ./samples { Sample }

fn queries_on(sample: Sample) -> List<Text> {
  remodel.remodel(sample.texts()).files()["queries.txt"].lines().map(line => "{line}")
}

test "a part with no vehicle is queried, and gains none from its kit" {
  expect queries_on(Sample { parts: ["A,", "K,"], fits: ["K,fits,Hiace,,"], kits: ["K,A,1"] })
    == ["A isn't known to fit any vehicle, so it's in a family alone"]
}

test "a loose part that's said to be the same as a kit is queried" {
  sample = Sample {
    parts: ["A,", "K,"],
    fits: ["A,fits,Hiace,,"],
    replacements: ["A,same as,K,,,"],
    kits: ["K,A,1"],
  }

  expect queries_on(sample)
    == ["replacements.csv:2: A is a loose part, so it isn't offered for the kit K"]
}

test "years that a replacement's fits leave out are queried, until a row settles them" {
  var sample = Sample {
    parts: ["A,", "B,"],
    fits: ["A,fits,Hiace,,", "B,fits,Hiace,2008,"],
    replacements: ["B,replaces,A,,,"],
  }

  expect queries_on(sample)
    == ["replacements.csv:2: B isn't offered for A on Hiace 2005-2007, which its fits leave out"]
  sample.fits.push(each("B,fits,Hiace,,2007", "B,does not fit,Hiace,,2007"))
  expect queries_on(sample) == []
}

test "a kit that fits more than its contents is queried" {
  sample = Sample {
    parts: ["A,", "K,"],
    fits: ["K,fits,Hiace,,", "A,fits,Hiace,,2014"],
    kits: ["K,A,1"],
  }

  expect queries_on(sample)
    == ["kits.csv:2: A would be fitted with the kit K on Hiace 2015, which its fits leave out"]
}

test "a kit that fits more than the copy in it is queried, like a kit of the original" {
  sample = Sample {
    parts: ["A,", "Copy,", "K,"],
    fits: ["K,fits,Hiace,,", "A,fits,Hiace,,", "A,does not fit,Hiace,2011,"],
    replacements: ["Copy,same as,A,,,"],
    kits: ["K,Copy,1"],
  }

  expect queries_on(sample) == [
    "kits.csv:2: Copy would be fitted with the kit K on Hiace 2011-2015, which its fits leave out",
  ]
}

test "a part is queried inside a bag that has no vehicles but its kit's" {
  sample = Sample {
    parts: ["A,", "Bag,", "K,"],
    fits: ["K,fits,Hiace,,", "A,fits,Hiace,,2010"],
    kits: ["Bag,A,1", "K,Bag,1"],
  }

  expect queries_on(sample) == [
    "Bag isn't known to fit any vehicle, so it's in a family alone",
    "kits.csv:2: A would be fitted with the kit Bag on Hiace 2011-2015, which its fits leave out",
  ]
}
