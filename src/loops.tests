import ./model { Link, Model, Note, random_model }
import ./runs { mistakes_in, run }
import ./samples { Sample }

// A fits both vehicles, and the other parts take their years from these rows.
fn joined_by(take replacements: List<Text>) -> Sample {
  Sample { fits: ["A,fits,Hiace,,", "A,fits,Caravan,,"], replacements }
}

test "a copy of both an old part and its replacement is refused, once" {
  sample = joined_by(["B,replaces,A,,,", "C,same as,A,,,", "C,same as,B,,,"])
  expect mistakes_in(sample) == [
    "replacements.csv:2: B replaces A one way only, but on Hiace 2005-2015 other rows lead back: "
      + "A replaces C (line 3) and C replaces B (line 4)",
  ]
}

test "a ring of one-way replacements is refused" {
  sample = joined_by(["B,replaces,A,,,", "C,replaces,B,,,", "A,replaces,C,Caravan,2012,"])
  expect mistakes_in(sample) == [
    "replacements.csv:2: B replaces A one way only, but on Caravan 2012 other rows lead back: "
      + "A replaces C (line 4) and C replaces B (line 3)",
  ]
}

test "it's no loop if a row returns the replacement, or the rows are for different years" {
  sample = each(
    joined_by(["B,replaces,A,,,", "C,same as,A,,,", "C,same as,B,,,", "A,replaces,B,,,"]),
    joined_by(["B,replaces,A,,,", "C,same as,A,Hiace,,2009", "C,same as,B,Hiace,2010,"]),
  )

  expect mistakes_in(sample) == []
}

test "a copy of both an old kit and the loose part that replaces it is refused" {
  sample = Sample {
    vehicles: ["Hiace,2005,2018"],
    parts: ["OLD,", "NEW,", "COPY,", "SEAL,"],
    fits: ["COPY,fits,Hiace,,"],
    replacements: ["NEW,replaces,OLD,,,", "COPY,same as,OLD,,,", "COPY,same as,NEW,,,"],
    kits: ["OLD,SEAL,1", "OLD,COPY,1"],
  }

  expect mistakes_in(each(sample, Sample { ..sample, kits: [] })) == [
    "replacements.csv:2: NEW replaces OLD one way only, but on Hiace 2005-2018 other rows lead "
      + "back: OLD replaces COPY (line 3) and COPY replaces NEW (line 4)",
  ]
}

test "an old kit can't be the same as its successor, though a loose part comes between them" {
  sample = Sample {
    vehicles: ["Hiace,2005,2018"],
    parts: ["OLD,", "MID,", "NEW,", "SEAL,"],
    fits: ["OLD,fits,Hiace,,", "MID,fits,Hiace,,"],
    replacements: ["MID,replaces,OLD,,,", "NEW,replaces,MID,,,", "OLD,same as,NEW,,,"],
    kits: ["OLD,SEAL,1", "NEW,SEAL,1"],
  }

  expect mistakes_in(each(sample, Sample { ..sample, kits: [] })) == [
    "replacements.csv:2: MID replaces OLD one way only, but on Hiace 2005-2018 other rows lead "
      + "back: OLD replaces NEW (line 4) and NEW replaces MID (line 3)",
  ]
}

test "a chain leads back through a loose part that replaces a kit" {
  parts: List<Text> = ["KIT1", "A", "KIT2", "B", "SEAL"]
  sample = Sample {
    vehicles: ["Hiace,2005,2018"],
    parts: parts.map(part => "{part},"),
    fits: parts.map(part => "{part},fits,Hiace,,"),
    replacements: [
      "A,replaces,KIT1,,,", "KIT2,replaces,A,,,", "B,replaces,KIT2,,,", "KIT1,same as,B,,,",
    ],
    kits: ["KIT1,SEAL,1", "KIT2,SEAL,2"],
  }

  expect mistakes_in(each(sample, Sample { ..sample, kits: [] })) == [
    "replacements.csv:2: A replaces KIT1 one way only, but on Hiace 2005-2018 other rows lead "
      + "back: KIT1 replaces B (line 5) and B replaces KIT2 (line 4) and KIT2 replaces A (line 3)",
  ]
}

test "of two rows on a loop that replace the same kit, a kit's is reported before a loose part's" {
  sample = Sample {
    parts: ["OLD,", "LOOSE,", "KIT,", "SEAL,"],
    fits: ["OLD,fits,Hiace,,", "LOOSE,fits,Hiace,,"],
    replacements: [
      "LOOSE,replaces,OLD,,,", "KIT,replaces,OLD,,,", "OLD,replaces,SEAL,,,",
      "SEAL,replaces,LOOSE,,,", "SEAL,replaces,KIT,,,",
    ],
    kits: ["OLD,SEAL,1", "KIT,SEAL,1"],
  }

  expect mistakes_in(sample) == [
    "replacements.csv:3: KIT replaces OLD one way only, but on Hiace 2005-2015 other rows lead "
      + "back: OLD replaces SEAL (line 4) and SEAL replaces KIT (line 6)",
  ]
}

test "a loose part's row for a kit makes a loop on just the years where it's one way, and all fit" {
  var sample = Sample {
    fits: ["C,fits,Hiace,,"],
    replacements: ["B,replaces,A,Hiace,2008,2010", "C,same as,A,,,", "C,same as,B,,,"],
    kits: ["A,D,1"],
  }

  opening = "replacements.csv:2: B replaces A one way only, but on Hiace"
  chain = "other rows lead back: A replaces C (line 3) and C replaces B (line 4)"
  expect mistakes_in(sample) == ["{opening} 2008-2010 {chain}"]
  sample.replacements.push("A,{each("replaces", "same as")},B,Hiace,2008,2009")
  expect mistakes_in(sample) == ["{opening} 2010 {chain}"]
  sample.fits.push("{each("A", "B", "C")},does not fit,Hiace,2010,2010")
  expect mistakes_in(sample) == []
}

test "a kit may be the same as an old pump and its replacement, and an opposite row mends a loop" {
  sample = Sample {
    vehicles: ["Hiace,2005,2018"],
    parts: ["PUMP1,", "PUMP2,", "KIT,", "OLD,", "NEW,", "COPY,"],
    fits: ["PUMP1,fits,Hiace,,", "COPY,fits,Hiace,,"],
    replacements: [
      "PUMP2,replaces,PUMP1,,,",
      "KIT,same as,PUMP1,,,",
      "KIT,same as,PUMP2,,,",
      "NEW,replaces,OLD,,,",
      "OLD,replaces,NEW,,,",
      "COPY,same as,OLD,,,",
      "COPY,same as,NEW,,,",
    ],
    kits: ["KIT,PUMP2,1", "OLD,COPY,1"],
    stock: ["KIT,2", "OLD,3"],
  }

  expect run(sample).summary
    == "Parts:          6\nFamilies:       5\nOpening stock:  5\nQueries:        4"
}

// Every part fits every year, so kits narrow nothing, and none swaps both ways with a loose part.
fn with_one_way_kits(given: Model) -> Model {
  notes = model.all_parts().flat_map(part => {
    given.vehicles.map(scope => Note { part, fits: true, scope })
  })

  var links = List<Link>()
  for link in given.links {
    if given.is_kit(link.part) == given.is_kit(link.other) {
      links.push(link)
    } else if not links.any(earlier => earlier.directions().has((link.other, link.part))) {
      links.push(Link { ..link, is_mutual: false })
    }
  }

  Model { ..given, notes, links }
}

test "one-way rows make the same loops whichever of their parts are kits" {
  set_time_limit(120s)
  var refused = 0
  for seed in 0..2000 {
    sample = with_one_way_kits(random_model(u64(seed)).without_clashes()).sample()
    if sample.kits.is_empty() { continue }
    is_accepted = mistakes_in(sample).is_empty()
    expect is_accepted == mistakes_in(Sample { ..sample, kits: [] }).is_empty()
    if not is_accepted { refused += 1 }
  }

  expect refused >= 100
}

// Follows README.md's advice for each loop that's reported, and returns how many rows that added.
fn mend_loops(edit given: Model) -> Int {
  mistakes = mistakes_in(given.sample())
  mistake = mistakes.first() else return 0
  expect mistake.contains("other rows lead back")
  line = mistake.split(':').get(1)?.to_int() else panic("a mistake has a line")
  row = given.links[line - 2]
  opposite = Link { ..row, part: row.other, other: row.part }
  expect not row.is_mutual and not given.links.has(opposite)
  given.links.push(opposite)
  mend_loops(edit given) + 1
}

test "any loop is mended by the opposite 'replaces' row, with the same vehicle and years" {
  set_time_limit(120s)
  var added = 0
  for seed in 0..2000 {
    var given = random_model(u64(seed)).without_clashes()
    added += mend_loops(edit given)
  }

  expect added >= 100
}
