import random
import ./model { Model, Slot }
import ./results { Results, labeled_slots }
import ./runs { cases_in_random_books, run }
import ./samples { Sample }

test "a part with no vehicle is queried, and gains none from its kit" {
  expect run(Sample { parts: ["A,", "K,"], fits: ["K,fits,Hiace,,"], kits: ["K,A,1"] })
      .lines("queries.txt")
    == ["A isn't known to fit any vehicle, so it's in a family alone"]
}

test "a loose part that's said to be the same as a kit is queried" {
  sample = Sample {
    parts: ["A,", "K,"],
    fits: ["A,fits,Hiace,,"],
    replacements: ["A,same as,K,,,"],
    kits: ["K,A,1"],
  }

  expect run(sample).lines("queries.txt")
    == ["replacements.csv:2: A is a loose part, so it isn't offered for the kit K"]
}

test "years that a replacement's fits leave out are queried, until a row settles them" {
  var sample = Sample {
    parts: ["A,", "B,"],
    fits: ["A,fits,Hiace,,", "B,fits,Hiace,2008,"],
    replacements: ["B,replaces,A,,,"],
  }

  expect run(sample).lines("queries.txt")
    == ["replacements.csv:2: B isn't offered for A on Hiace 2005-2007, which its fits leave out"]
  sample.fits.push(each("B,fits,Hiace,,2007", "B,does not fit,Hiace,,2007"))
  expect run(sample).lines("queries.txt") == []
}

test "a kit that fits more than its contents is queried" {
  sample = Sample {
    parts: ["A,", "K,"],
    fits: ["K,fits,Hiace,,", "A,fits,Hiace,,2014"],
    kits: ["K,A,1"],
  }

  expect run(sample).lines("queries.txt")
    == ["kits.csv:2: A would be fitted with the kit K on Hiace 2015, which its fits leave out"]
}

test "years that a kit can't borrow are queried at its replacement row, until a row settles them" {
  var sample = Sample {
    parts: ["A,", "B,", "K,"],
    fits: ["A,fits,Hiace,,", "B,fits,Hiace,2008,"],
    replacements: ["K,replaces,A,,,"],
    kits: ["K,B,1"],
  }

  expect run(sample).lines("queries.txt")
    == ["replacements.csv:2: K isn't offered for A on Hiace 2005-2007, which its fits leave out"]
  sample.fits.push("{each("B,fits", "B,does not fit", "K,does not fit")},Hiace,,2007")
  expect run(sample).lines("queries.txt") == []
}

test "a kit that fits more than the copy in it is queried, like a kit of the original" {
  sample = Sample {
    parts: ["A,", "Copy,", "K,"],
    fits: ["K,fits,Hiace,,", "A,fits,Hiace,,", "A,does not fit,Hiace,2011,"],
    replacements: ["Copy,same as,A,,,"],
    kits: ["K,Copy,1"],
  }

  expect run(sample).lines("queries.txt") == [
    "kits.csv:2: Copy would be fitted with the kit K on Hiace 2011-2015, which its fits leave out",
  ]
}

test "a part is queried inside a bag that has no vehicles but its kit's" {
  sample = Sample {
    parts: ["A,", "Bag,", "K,"],
    fits: ["K,fits,Hiace,,", "A,fits,Hiace,,2010"],
    kits: ["Bag,A,1", "K,Bag,1"],
  }

  expect run(sample).lines("queries.txt") == [
    "Bag isn't known to fit any vehicle, so it's in a family alone",
    "kits.csv:2: A would be fitted with the kit Bag on Hiace 2011-2015, which its fits leave out",
  ]
}

test "a kit is still queried when the copy in it is left with no vehicle" {
  sample = Sample {
    vehicles: ["Hiace,2005,2018"],
    parts: ["PUMP,", "ORIG,", "COPY,", "KIT,"],
    fits: ["PUMP,fits,Hiace,,", "ORIG,fits,Hiace,,", "ORIG,does not fit,Hiace,,"],
    replacements: ["COPY,same as,ORIG,,,", "KIT,replaces,PUMP,,,"],
    kits: ["KIT,PUMP,1", "KIT,COPY,1"],
  }

  expect run(sample).lines("queries.txt") == [
    "ORIG isn't known to fit any vehicle, so it's in a family alone",
    "COPY isn't known to fit any vehicle, so it's in a family alone",
    "kits.csv:3: COPY would be fitted with the kit KIT on Hiace 2005-2018, "
      + "which its fits leave out",
  ]
}

test "a replaced part with no vehicle is queried at any depth, but not a plain washer or its bag" {
  sample = Sample {
    vehicles: ["Hiace,2005,2018"],
    parts: ["ORIG,", "COPY,", "WASHER,", "BAG,", "KIT,"],
    fits: ["KIT,fits,Hiace,,"],
    replacements: ["COPY,replaces,ORIG,,,"],
    kits: ["BAG,ORIG,1", "BAG,WASHER,4", "KIT,BAG,1"],
  }

  expect run(sample).lines("queries.txt") == [
    "ORIG isn't known to fit any vehicle, so it's in a family alone",
    "COPY isn't known to fit any vehicle, so it's in a family alone",
    "WASHER isn't known to fit any vehicle, so it's in a family alone",
    "BAG isn't known to fit any vehicle, so it's in a family alone",
    "kits.csv:2: ORIG would be fitted with the kit BAG on Hiace 2005-2018, "
      + "which its fits leave out",
  ]
}

// The model years on which a query says that a kit would fit this part.
fn queried_slots(results: Results, part: Int) -> List<Slot> {
  results.lines("queries.txt")
    .filter_map(query => query.cut_text(": P{part} would be fitted with the kit ").1)
    .filter_map(rest => rest.cut_text(" on ").1)
    .flat_map(rest => labeled_slots(rest.cut_text(", which").0))
}

// Returns how many times a kit is listed for a year that a part in it isn't.
fn expect_kit_queries(given: Model, results: Results) -> Int {
  var gaps = 0
  for kit in model.all_parts() {
    for part in given.parts_inside(kit) {
      if given.is_plain(part) {
        expect queried_slots(results, part).is_empty()
        continue
      }

      known = results.slots_of(part)
      for slot in results.slots_of(kit).filter(slot => not known.has(slot)) {
        expect queried_slots(results, part).has(slot)
        gaps += 1
      }
    }
  }

  gaps
}

test "no kit takes a part beyond the vehicles that it's known to fit, without a query" {
  set_time_limit(120s)
  expect cases_in_random_books(expect_kit_queries) >= 100
}

test "a row for a vehicle that the replaced part isn't known to fit is queried, once" {
  var sample = Sample {
    parts: ["A,", "B,"],
    fits: ["A,fits,Hiace,,"],
    replacements: ["B,replaces,A,,,", "B,{each("replaces", "same as")},A,Caravan,2010,"],
  }

  expect run(sample).lines("queries.txt")
    == ["replacements.csv:3: this row isn't used, since A isn't known to fit Caravan 2010-2012"]
  sample.fits.push("A,fits,Caravan,,2010")
  expect run(sample).lines("queries.txt") == []
}

// Returns how many rows of replacements.csv join their two parts on no model year.
fn expect_row_queries(given: Model, results: Results) -> Int {
  var unused = 0
  for at, link in given.links {
    others = results.slots_of(link.other)
    if results.slots_of(link.part).any(slot => link.holds_on(slot) and others.has(slot)) {
      continue
    }

    // The yard has said why, with a "does not fit" row.
    is_settled = link.directions().any(((part, needed)) => {
      results.slots_of(needed).any(slot => link.holds_on(slot) and given.is_barred(part, slot))
    })

    text = results.files["queries.txt"]
    expect is_settled
      or text.contains("replacements.csv:{at + 2}: ")
      or text.contains("P{link.other} isn't known to fit any vehicle")
    unused += 1
  }

  unused
}

test "no replacement row is dropped without a word" {
  set_time_limit(120s)
  expect cases_in_random_books(expect_row_queries) >= 100
}

test "parts that look alike are kept apart, and each later one is queried against the first" {
  numbers: List<Text> = ["04465-26420", "0446526420", "KP-2642", "04465 26420", "kp2642", "KP_2642"]
  sample = Sample {
    vehicles: ["Hiace,2005,2018"],
    parts: numbers.map(number => "{number},"),
    fits: numbers.map(number => "{number},fits,Hiace,,")
      + ["0446526420,does not fit,Hiace,2005,2009"],
    stock: ["04465-26420,3", "0446526420,4"],
  }

  expect run(sample).summary
    == "Parts:          6\nFamilies:       6\nOpening stock:  7\nQueries:        3"
  expect run(sample).lines("queries.txt") == [
    "parts.csv:3: 0446526420 looks like 04465-26420, but they're kept as two parts",
    "parts.csv:5: 04465 26420 looks like 04465-26420, but they're kept as two parts",
    "parts.csv:6: kp2642 looks like KP-2642, but they're kept as two parts",
  ]
}

test "a lookalike is queried last, at its line in the file" {
  sample = Sample {
    parts: ["K-1,", "", "K1,"],
    fits: ["K-1,fits,Hiace,,", "K1,fits,Hiace,,2014"],
    kits: ["K-1,K1,1"],
  }

  expect run(sample).lines("queries.txt") == [
    "kits.csv:2: K1 would be fitted with the kit K-1 on Hiace 2015, which its fits leave out",
    "parts.csv:4: K1 looks like K-1, but they're kept as two parts",
  ]
}

test "however a number is listed again, the query names its first spelling" (seed: u64) {
  gaps: List<Text> = ["", "-", ".", "/", " ", " - "]
  var rng = random.new(seed), numbers = List<Text>(), expected = List<Text>()
  var first_spellings = Map<Int, Text>()
  for _ in 0..12 {
    digit = rng.below(4)
    number = "{if rng.chance(0.5) { "P" } else { "p" }}{gaps[rng.below(gaps.size)]}{digit}"

    // A number that differs only in case is listed twice, which is a mistake.
    if numbers.any(listed => listed.equals_no_case_ascii(number)) { continue }
    numbers.push(number)
    if first_spellings.get(digit) is some(first) {
      place = "parts.csv:{numbers.size + 1}"
      expected.push("{place}: {number} looks like {first}, but they're kept as two parts")
    } else {
      first_spellings[digit] = number
    }
  }

  sample = Sample {
    parts: numbers.map(number => "{number},"),
    fits: numbers.map(number => "{number},fits,Hiace,,"),
  }

  expect run(sample).lines("queries.txt") == expected
}
