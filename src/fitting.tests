import ./book { VehicleId }
import ./samples { Sample }
import ./years { Year }

fn on_hiace(sample: Sample, year: Year) -> Text {
  read = sample.book()
  at = ModelYear { vehicle: VehicleId.at(read.vehicles, 0), year }
  parts_that_fit(read, at).map(part => "{read.parts[part].number}").sorted().join(" ")
}

const chain: List<Text> = ["C,replaces,B,,,", "B,replaces,A,,,", "A,replaces,D,,,"]

test "a fit passes up a chain of replacements, and never down it" {
  sample = Sample { fits: ["A,fits,Hiace,2008,2010"], replacements: chain }
  expect on_hiace(sample, each(2008, 2010)) == "A B C"
  expect on_hiace(sample, each(2007, 2011)) == ""
}

test "a part with fits of its own gains no others" {
  sample = Sample { fits: ["A,fits,Hiace,,", "B,fits,Caravan,,"], replacements: chain }
  expect on_hiace(sample, 2008) == "A"
}

test "a restriction beats a fit, and breaks the chain" {
  fits: List<Text> = [
    "A,fits,Hiace,,",
    "B,does not fit,Hiace,2008,2008",
    "A,does not fit,Hiace,2015,",
  ]
  sample = Sample { fits, replacements: chain }
  expect on_hiace(sample, 2008) == "A"
  expect on_hiace(sample, 2009) == "A B C"
  expect on_hiace(sample, 2015) == ""
}

test "a restricted replacement passes on only its own vehicle and years" {
  replacements: List<Text> = ["B,same as,A,Hiace,2010,", "C,same as,A,Caravan,,"]
  sample = Sample { fits: ["A,fits,Hiace,,"], replacements }
  expect on_hiace(sample, 2009) == "A"
  expect on_hiace(sample, 2010) == "A B"
}

test "parts can't vouch for each other" {
  expect on_hiace(Sample { replacements: ["A,same as,B,,,"] }, 2008) == ""
}

test "a kit doesn't fit where anything inside it is noted not to" {
  sample = Sample {
    fits: ["A,fits,Hiace,,", "B,fits,Hiace,,", "C,does not fit,Hiace,2010,"],
    kits: ["A,B,1", "B,C,1"],
  }

  expect on_hiace(sample, 2009) == "A B"
  expect on_hiace(sample, 2010) == ""
}
