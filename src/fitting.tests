import ./book { VehicleId }
import ./model { Model }
import ./results { Results }
import ./runs { cases_in_random_books, run }
import ./samples { Sample }
import ./years { Year }

fn on_hiace(sample: Sample, year: Year) -> Text {
  read = sample.book()
  at = ModelYear { vehicle: VehicleId.at(read.vehicles, 0), year }
  parts_that_fit(read, at).map(part => "{read.parts[part].number}").sorted().join(" ")
}

const chain: List<Text> = ["C,replaces,B,,,", "B,replaces,A,,,", "A,replaces,D,,,"]

test "a fit passes up a chain of replacements, and never down it" {
  sample = Sample { fits: ["A,fits,Hiace,2008,2010"], replacements: chain }
  expect on_hiace(sample, each(2008, 2010)) == "A B C"
  expect on_hiace(sample, each(2007, 2011)) == ""
}

test "a part with fits of its own gains no others" {
  sample = Sample { fits: ["A,fits,Hiace,,", "B,fits,Caravan,,"], replacements: chain }
  expect on_hiace(sample, 2008) == "A"
}

test "a restriction beats a fit, and breaks the chain" {
  fits: List<Text> = [
    "A,fits,Hiace,,",
    "B,does not fit,Hiace,2008,2008",
    "A,does not fit,Hiace,2015,",
  ]
  sample = Sample { fits, replacements: chain }
  expect on_hiace(sample, 2008) == "A"
  expect on_hiace(sample, 2009) == "A B C"
  expect on_hiace(sample, 2015) == ""
}

test "a restricted replacement passes on only its own vehicle and years" {
  replacements: List<Text> = ["B,same as,A,Hiace,2010,", "C,same as,A,Caravan,,"]
  sample = Sample { fits: ["A,fits,Hiace,,"], replacements }
  expect on_hiace(sample, 2009) == "A"
  expect on_hiace(sample, 2010) == "A B"
}

test "parts can't vouch for each other" {
  expect on_hiace(Sample { replacements: ["A,same as,B,,,"] }, 2008) == ""
}

test "a kit doesn't fit where anything inside it is noted not to" {
  sample = Sample {
    fits: ["A,fits,Hiace,,", "B,fits,Hiace,,", "C,does not fit,Hiace,2010,"],
    kits: ["A,B,1", "B,C,1"],
  }

  expect on_hiace(sample, 2009) == "A B"
  expect on_hiace(sample, 2010) == ""
}

test "no chain passes through a kit on a year that a part inside it leaves out" {
  sample = Sample {
    fits: ["A,fits,Hiace,,", "D,fits,Hiace,2010,"],
    replacements: ["B,replaces,A,,,", "C,replaces,B,,,"],
    kits: ["B,D,1", "C,A,1"],
  }

  expect on_hiace(sample, 2009) == "A"
  expect on_hiace(sample, 2010) == "A B C D"
}

test "an inner kit keeps its own fits, and both they and its contents' narrow the outer kit" {
  sample = Sample {
    fits: ["A,fits,Hiace,,", "C,fits,Hiace,,2012", "D,fits,Hiace,2010,"],
    replacements: ["B,replaces,A,,,"],
    kits: ["B,C,1", "C,D,1"],
  }

  expect on_hiace(sample, 2009) == "A C"
  expect on_hiace(sample, 2010) == "A B C D"
  expect on_hiace(sample, 2013) == "A D"
}

test "a part with no fits of its own doesn't narrow its kit" {
  sample = Sample {
    fits: ["A,fits,Hiace,,", "D,fits,Hiace,2010,"],
    replacements: ["B,replaces,A,,,", "C,same as,D,,,"],
    kits: ["B,C,1"],
  }

  expect on_hiace(sample, 2009) == "A B"
}

test "a kit takes only the years that its contents fit, and the row is queried for the rest" {
  sample = Sample {
    vehicles: ["Hiace,2005,2018", "Caravan,2001,2012"],
    parts: ["OLD,", "NEW,", "KIT,", "TWIN,"],
    fits: ["OLD,fits,Hiace,,", "NEW,fits,Hiace,2010,2018", "TWIN,fits,Hiace,2010,2018"],
    replacements: ["KIT,replaces,OLD,,,", "KIT,same as,TWIN,,,"],
    kits: ["KIT,NEW,1", "TWIN,NEW,1"],
    stock: ["OLD,3", "KIT,2", "TWIN,1"],
  }

  made = run(sample)
  expect made.summary
    == "Parts:          4\nFamilies:       3\nOpening stock:  6\nQueries:        1"
  expect made.lines("queries.txt") == [
    "replacements.csv:2: KIT isn't offered for OLD on Hiace 2005-2009, which its fits leave out",
  ]
  expect made.lines("family_vehicles.csv").last() == "F0003,Hiace,2010,2018"
  expect made.advice()[..3] == [
    "Need F0001: OLD, 3 in stock",
    "  Fit kit F0003: KIT or TWIN, 3 in stock",
    "    one way only: Hiace 2010-2018",
  ]
}

test "a kit with a bag of parts for another vehicle takes no years, and isn't offered" {
  sample = Sample {
    vehicles: ["Hiace,2005,2018", "Caravan,2001,2012"],
    parts: ["OLD,", "NEW,", "BAG,", "KIT,"],
    fits: ["OLD,fits,Hiace,,", "NEW,fits,Caravan,,"],
    replacements: ["KIT,replaces,OLD,,,"],
    kits: ["BAG,NEW,2", "KIT,BAG,1"],
    stock: ["KIT,2"],
  }

  made = run(sample)
  expect made.summary
    == "Parts:          4\nFamilies:       4\nOpening stock:  2\nQueries:        3"
  expect made.lines("queries.txt") == [
    "BAG isn't known to fit any vehicle, so it's in a family alone",
    "KIT isn't known to fit any vehicle, so it's in a family alone",
    "replacements.csv:2: KIT isn't offered for OLD on Hiace 2005-2018, which its fits leave out",
  ]
  expect not made.lines("mechanics_list.txt").any(line => line.contains("Fit kit"))
}

// Returns how many of the years that kits have borrowed were checked against a part inside.
fn expect_contents_to_fit(given: Model, results: Results) -> Int {
  var checked = 0
  for kit in model.all_parts().filter(part => given.fit_rows(part).is_empty()) {
    for part in given.parts_inside(kit) {
      rows = given.fit_rows(part)
      if rows.is_empty() { continue }
      for slot in results.slots_of(kit) {
        expect rows.any(row => row.scope.has(slot))
        checked += 1
      }
    }
  }

  checked
}

test "no kit borrows a model year that the 'fits' rows of a part inside it leave out" {
  set_time_limit(120s)
  expect cases_in_random_books(expect_contents_to_fit) >= 100
}
