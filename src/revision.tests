// Whole corrections: the owner's own, and then random ones that are compared with the model's.
import random
import ./model { Model, Note, part_count, random_model }
import ./model_files { Expected, spelled }
import ./model_shelves { Shelves }
import ./runs { run, run_since }
import ./samples { EarlierSample, Sample }
import ./sheets

const vehicles: List<Text> = ["Hiace,2005,2018", "Caravan,2001,2012"]

test "a new part that's put first leaves the other codes alone" {
  earlier = EarlierSample {
    families: ["F0001,loose,PAD,", "F0001,loose,KP,", "F0002,loose,OIL 1,"],
    family_vehicles: ["F0001,Hiace,2005,2018", "F0002,Hiace,2005,2018"],
    opening_stock: ["F0001,PAD,2", "F0001,KP,10", "F0002,OIL 1,5"],
  }

  today = Sample {
    vehicles,
    parts: ["SHOE,Rear shoes", "oil 1,Oil filter", "PAD,", "KP,"],
    fits: ["PAD,fits,Hiace,,", "OIL 1,fits,Hiace,,", "SHOE,fits,Hiace,,"],
    replacements: ["KP,same as,PAD,,,"],
    stock: ["PAD,2", "KP,10", "OIL 1,5", "SHOE,4"],
  }

  expect run_since(today, earlier.texts()).summary == """
    Parts:          4
    Families:       3
    Opening stock:  21
    Queries:        0
    Changes:        1
    Add SHOE to F0003, 4 in stock
    """
}

test "a family that splits leaves its code with the most stock today" {
  earlier = EarlierSample {
    families: ["F0001,loose,PAD,", "F0001,loose,KP,", "F0002,loose,OIL 1,"],
    family_vehicles: ["F0001,Hiace,2005,2018", "F0002,Hiace,2005,2018"],
    opening_stock: ["F0001,PAD,2", "F0001,KP,10", "F0002,OIL 1,5"],
  }

  today = Sample {
    vehicles,
    parts: ["KP,", "PAD,", "OIL 1,"],
    fits: ["PAD,fits,Hiace,,", "OIL 1,fits,Hiace,,"],
    replacements: ["KP,replaces,PAD,,,"],
    stock: ["PAD,14", "KP,9", "OIL 1,5"],
  }

  expect run_since(today, earlier.texts()).summary == """
    Parts:          3
    Families:       3
    Opening stock:  28
    Queries:        0
    Changes:        3
    Move KP from F0001 to F0003, 9 in stock
    Recount KP from 10 to 9
    Recount PAD from 2 to 14
    """
}

test "families that merge retire a code, and a part that comes back doesn't revive one" {
  earlier = EarlierSample {
    families: ["F0001,loose,A,", "F0002,loose,B,", "F0003,loose,C,"],
    family_vehicles: ["F0001,Hiace,2005,2018", "F0002,Hiace,2005,2018", "F0003,Hiace,2005,2018"],
    opening_stock: ["F0001,A,2", "F0002,B,9", "F0003,C,1"],
  }

  today = Sample {
    vehicles,
    parts: ["A,", "B,"],
    fits: ["A,fits,Hiace,,", "B,fits,Hiace,,"],
    replacements: ["A,same as,B,,,"],
    stock: ["A,2", "B,9"],
  }

  first = run_since(today, earlier.texts())
  expect first.summary == """
    Parts:          2
    Families:       1
    Opening stock:  11
    Queries:        0
    Changes:        4
    Move A from F0001 to F0002, 2 in stock
    Drop C from F0003, had 1
    Retire F0001
    Retire F0003
    """

  later = Sample {
    vehicles,
    parts: ["C,", "D,", "A,", "B,"],
    fits: ["A,fits,Hiace,,", "B,fits,Hiace,,", "C,fits,Hiace,,", "D,fits,Hiace,,"],
    replacements: ["A,same as,B,,,"],
    stock: ["A,2", "B,9", "C,1"],
  }

  second = run_since(later, first.exports())
  expect second.summary == """
    Parts:          4
    Families:       3
    Opening stock:  12
    Queries:        0
    Changes:        2
    Add C to F0004, 1 in stock
    Add D to F0005, 0 in stock
    """
  expect second.files["retired.csv"] == "family\nF0001\nF0003\n"
  expect second.lines("families.csv")[1..]
    == ["F0002,loose,A,", "F0002,loose,B,", "F0004,loose,C,", "F0005,loose,D,"]
}

test "a part that becomes a kit moves, and kept codes report their years and contents" {
  earlier = EarlierSample {
    families: ["F0001,loose,PUMP,", "F0002,loose,BELT,", "F0003,loose,SET,", "F0004,kit,KIT,"],
    family_vehicles: [
      "F0001,Hiace,2005,2018", "F0002,Hiace,2005,2018", "F0002,Caravan,2001,2004",
      "F0003,Hiace,2005,2018", "F0004,Hiace,2005,2018",
    ],
    kit_contents: ["F0004,F0001,1", "F0004,F0002,1"],
    opening_stock: ["F0001,PUMP,0", "F0002,BELT,0", "F0003,SET,6", "F0004,KIT,3"],
  }

  today = Sample {
    vehicles,
    parts: ["PUMP,", "BELT,", "SET,", "KIT,"],
    fits: [
      "PUMP,fits,Hiace,,",
      "BELT,fits,Hiace,,",
      "SET,fits,Hiace,,",
      "KIT,fits,Hiace,,",
      "PUMP,fits,Caravan,2010,2010",
      "BELT,does not fit,Hiace,2005,2007",
    ],
    kits: ["SET,BELT,2", "KIT,PUMP,2", "KIT,SET,1"],
    stock: ["SET,6", "KIT,3"],
  }

  expect run_since(today, earlier.texts()).summary == """
    Parts:          4
    Families:       4
    Opening stock:  9
    Queries:        0
    Changes:        9
    Move SET from F0003 to F0005, 6 in stock
    Retire F0003
    F0002 loses Caravan 2001-2004
    F0002 loses Hiace 2005-2007
    F0004 loses Hiace 2005-2007
    F0001 gains Caravan 2010
    F0004 holds 2 of F0001, not 1
    F0004 holds 0 of F0002, not 1
    F0004 holds 1 of F0005, not 0
    """
}

test "with no stock, ties go by parts, then by code, then by a plain run's order" {
  earlier = EarlierSample {
    families: [
      "F0007,loose,A,", "F0007,loose,B,", "F0007,loose,C,", "F9999,loose,D,", "F10000,loose,E,",
      "F10001,loose,G,", "F10001,loose,J,",
    ],
    family_vehicles: [
      "F0007,Hiace,2005,2018", "F9999,Hiace,2005,2018", "F10000,Hiace,2005,2018",
      "F10001,Hiace,2005,2018",
    ],
    opening_stock: [
      "F0007,A,0", "F0007,B,0", "F0007,C,0", "F9999,D,0", "F10000,E,0", "F10001,G,0", "F10001,J,0",
    ],
    retired: ["F10002"],
  }

  today = Sample {
    vehicles,
    parts: ["A,", "B,", "C,", "E,", "D,", "J,", "G,"],
    fits: ["A,fits,Hiace,,", "D,fits,Hiace,,", "E,fits,Hiace,,", "G,fits,Hiace,,"],
    replacements: ["B,replaces,A,,,", "C,same as,B,,,", "D,same as,E,,,", "J,replaces,G,,,"],
  }

  expect run_since(today, earlier.texts()).summary == """
    Parts:          7
    Families:       5
    Opening stock:  0
    Queries:        0
    Changes:        4
    Move A from F0007 to F10003, 0 in stock
    Move E from F10000 to F9999, 0 in stock
    Move G from F10001 to F10004, 0 in stock
    Retire F10000
    """
}

test "earlier results that list a part twice, in different cases, are refused" {
  earlier = EarlierSample {
    families: ["F0001,loose,PAD,", "F0001,loose,KP,", "F0002,loose,OIL 1,", "F0002,loose,kp,"],
    family_vehicles: ["F0001,Hiace,2005,2018", "F0002,Hiace,2005,2018"],
    opening_stock: ["F0001,PAD,2", "F0001,KP,10", "F0002,OIL 1,5"],
  }

  expect run_since(Sample {}, earlier.texts()) fails sheets.Refusal {
    mistakes: ["families.csv:5: part 'kp' is listed twice"],
  }
}

fn counted_from_boxes() -> Sample {
  Sample {
    vehicles,
    parts: ["04465-26420,", "KP-2642,", "W 712/75,"],
    fits: ["04465-26420,fits,Hiace,,", "KP-2642,fits,Hiace,,", "W 712/75,fits,Hiace,,"],
    stock: ["0446526420,2", "kp2642,10", "KP 2642,4", "W712.75,5"],
  }
}

test "a number that's punctuated anew in the other sheets isn't a change" {
  earlier = run(counted_from_boxes())
  expect earlier.lines("opening_stock.csv")[1..]
    == ["F0001,04465-26420,2", "F0002,KP-2642,14", "F0003,W 712/75,5"]
  expect earlier.files["queries.txt"] == ""

  today = Sample {
    vehicles,
    parts: ["04465-26420,", "KP-2642,", "W 712/75,", "OF220,"],
    fits: [
      "04465 26420,fits,Hiace,,",
      "kp.2642,fits,Hiace,,",
      "w71275,fits,Hiace,,",
      "W-712-75,does not fit,Hiace,,2007",
      "OF-220,fits,Caravan,,",
    ],
    stock: ["04465-26420,2", "KP/26.42,10", "KP-2642,4", "-KP2642.,1", "W 712/75,5", "of - 220,24"],
  }

  expect run_since(today, earlier.exports()).summary == """
    Parts:          4
    Families:       4
    Opening stock:  46
    Queries:        0
    Changes:        3
    Add OF220 to F0004, 24 in stock
    Recount KP-2642 from 14 to 15
    F0003 loses Hiace 2005-2007
    """
}

test "a number that's punctuated anew in parts.csv is dropped and added" {
  today = Sample { ..counted_from_boxes(), parts: ["04465-26420,", "KP-2642,", "W712-75,"] }
  expect run_since(today, run(counted_from_boxes()).exports()).summary == """
    Parts:          3
    Families:       3
    Opening stock:  21
    Queries:        0
    Changes:        3
    Add W712-75 to F0004, 5 in stock
    Drop W 712/75 from F0003, had 5
    Retire F0003
    """
}

test "parts that differ only in separators keep their own codes and counts" {
  sample = Sample { parts: ["AB-12,", "AB1-2,"], stock: ["ab-12,3", "ab1-2,4"] }
  files = run_since(Sample { ..sample, parts: ["AB1-2,", "AB-12,"] }, run(sample).exports()).files
  expect files["opening_stock.csv"].lines()[1..] == ["F0001,AB-12,3", "F0002,AB1-2,4"]
  expect files["changes.txt"] == ""
}

// Leaves out some rows, and takes some from another book.
fn corrected(given: Model, edit rng: random.Rng) -> Model {
  other = random_model(u64(rng.below(1 << 40)))
  links = given.links.filter(_ => rng.chance(0.7))
    + other.links.filter(link => link.scope is none and rng.chance(0.3))
  Model {
    vehicles: given.vehicles,
    notes: given.notes.map(note => {
      if rng.chance(0.2) { Note { ..note, part: rng.below(part_count) } } else { note }
    }),
    links,
    holdings: if rng.chance(0.3) { other.holdings } else { given.holdings },
    stock: if rng.chance(0.5) { other.stock } else { given.stock },
  }
}

// Corrects a book five times, going on each time from the last results. Returns all the changes.
fn compare_with_model(seed: u64) -> List<Text> {
  var rng = random.new(seed), given = random_model(seed), all_changes = List<Text>()
  var shelves = Shelves { retired: [rng.between(9990, 9999)] }
  var texts = EarlierSample { retired: [spelled(shelves.retired[0])] }.texts()
  for _ in 0..5 {
    given = corrected(given, edit rng).without_clashes()
    if not given.contradicted_lines().is_empty() { continue }

    // The model's books all have the same parts, so one is renamed in the earlier results.
    name = "P{rng.below(2 * part_count)}"
    for edit part in shelves.parts {
      if part.name == name { part.name = "Old" }
    }

    for file in texts.keys() { texts[file] = texts[file].replace(",{name},", ",Old,") }

    var today = Expected.of(given)
    today.codes = shelves.codes_for(today)
    next = shelves.after(today)
    lines = shelves.changes_to(next)
    var expected = today.files()
    expected["retired.csv"] = "family\n{next.retired.map(code => "{spelled(code)}\n").join("")}"
    expected["changes.txt"] = lines.map(line => "{line}\n").join("")

    revised = run_since(given.sample(), texts)
    texts = revised.exports()
    expect revised.files == expected
    expect "{revised.summary}\n"
      == "{today.summary()}\nChanges:        {lines.size}\n{expected["changes.txt"]}"
    shelves = next
    all_changes += lines
  }

  all_changes
}

test "run after run, the files agree with the model" (seed: u64) { _ = compare_with_model(seed) }

test "the model's corrections include every kind of change" {
  set_time_limit(120s)
  lines = List.filled_by(500, seed => compare_with_model(u64(seed))).flat_map(found => found)
  for word in ["Move", "Add", "Drop", "Recount", "Retire", "loses", "gains", "holds", "F10000"] {
    expect lines.count(line => line.contains(word)) >= 100
  }
}

test "going on from a plain run of the same book changes nothing" (seed: u64) {
  sample = random_model(seed).without_clashes().sample()
  var plain = run(sample) catch _ { return }
  files = run_since(sample, plain.exports()).files
  plain.files["retired.csv"] = "family\n"
  plain.files["changes.txt"] = ""
  expect files == plain.files
}

test "damaged results are read or refused, with no panic" (
  seed: u64,
  file: Export,
  position: u16,
  inserted: Text,
  removed: u8,
) {
  sample = random_model(seed).without_clashes().sample()
  var texts = run(sample).exports() catch _ { return }
  texts[:retired] = "family\nF0009\n"
  text = copy texts[file]
  at = Int(position) % text.size
  texts[file] = "{text[..at]}{inserted}{text[min(at + removed % 32, text.size)..]}"
  revised = run_since(sample, texts) catch refusal {
    expect not refusal.mistakes.is_empty()
    return
  }

  expect run_since(sample, revised.exports()).files["changes.txt"] == ""
}
