import ./results { Results }
import ./runs { cases_in_random_books, run }
import ./samples { Sample }

test "a chain is followed to its end, one way, with what's in stock first" {
  sample = Sample {
    parts: ["A,Pads", "B,", "C,", "D,Copy pads"],
    fits: ["A,fits,Hiace,,", "C,does not fit,Hiace,2010,2010"],
    replacements: ["B,replaces,A,,,", "C,replaces,B,,,", "D,same as,A,,,"],
    stock: ["A,1", "D,2", "C,6"],
  }

  expect run(sample).advice() == [
    "Need F0001: A or D (Pads), 3 in stock",
    "  Fit F0003: C, 6 in stock",
    "    one way only: Hiace 2005-2009, Hiace 2011-2015",
    "  Fit F0002: B, 0 in stock",
    "    one way only: Hiace 2005-2015",
    "Need F0002: B, 0 in stock",
    "  Fit F0003: C, 6 in stock",
    "    one way only: Hiace 2005-2009, Hiace 2011-2015",
  ]
}

test "years are divided where a swap works both ways" {
  sample = Sample {
    fits: ["A,fits,Hiace,,"],
    replacements: ["B,replaces,A,,,", "A,replaces,B,Hiace,,2007"],
  }

  expect run(sample).advice() == [
    "Need F0001: A, 0 in stock",
    "  Fit F0002: B, 0 in stock",
    "    one way only: Hiace 2008-2015",
    "    either way: Hiace 2005-2007",
    "Need F0002: B, 0 in stock",
    "  Fit F0001: A, 0 in stock",
    "    either way: Hiace 2005-2007",
  ]
}

test "a kit can be opened, or fitted for another with a warning" {
  sample = Sample {
    fits: ["C,fits,Hiace,,"],
    replacements: ["D,replaces,C,,,"],
    kits: ["C,A,4", "D,B,1"],
    stock: ["C,2"],
  }

  expect run(sample).advice() == [
    "Need F0001: A, 0 in stock",
    "  Open kit F0003: C, 2 in stock",
    "    each holds 4: book the kit out, and all its contents in",
    "Need F0002: B, 0 in stock",
    "  Open kit F0004: D, 0 in stock",
    "    each holds 1: book the kit out, and all its contents in",
    "Need kit F0003: C, 2 in stock",
    "  Fit kit F0004: D, 0 in stock",
    "    one way only: Hiace 2005-2015",
    "    the kits' contents differ, so check that it has what the job needs",
  ]
}

test "a chain that ends in a kit without the needed part keeps its warning" {
  sample = Sample {
    parts: ["Pump,", "Belt,", "Full,", "Small,"],
    fits: ["Pump,fits,Hiace,,", "Belt,fits,Hiace,,"],
    replacements: ["Full,replaces,Pump,,,", "Small,replaces,Full,,,"],
    kits: ["Full,Pump,1", "Full,Belt,1", "Small,Belt,1"],
    stock: ["Small,2"],
  }

  expect run(sample).advice()[..7] == [
    "Need F0001: Pump, 0 in stock",
    "  Fit kit F0004: Small, 2 in stock",
    "    one way only: Hiace 2005-2015",
    "    the kit doesn't list this part, so check that it has what the job needs",
    "  Fit kit F0003: Full, 0 in stock",
    "    one way only: Hiace 2005-2015",
    "  Open kit F0003: Full, 0 in stock",
  ]
}

test "an offer says when its part is packed in kits, which aren't counted in its stock" {
  sample = Sample {
    vehicles: ["Hiace,2005,2018"],
    parts: ["OLD,", "NEW,", "BOX,"],
    fits: ["OLD,fits,Hiace,,", "BOX,fits,Hiace,,"],
    replacements: ["NEW,replaces,OLD,,,"],
    kits: ["BOX,NEW,10"],
    stock: ["BOX,4"],
  }

  expect run(sample).summary
    == "Parts:          3\nFamilies:       3\nOpening stock:  4\nQueries:        0"
  expect run(sample).advice() == [
    "Need F0001: OLD, 0 in stock",
    "  Fit F0002: NEW, 0 in stock",
    "    one way only: Hiace 2005-2018",
    "    also packed in kits: see F0002",
    "Need F0002: NEW, 0 in stock",
    "  Open kit F0003: BOX, 4 in stock",
    "    each holds 10: book the kit out, and all its contents in",
  ]
}

test "'also packed' follows any warning, just when a kit at any depth is in stock" {
  (bags, crates, own) = (each(0, 1), each(0, 1), each(0, 5))
  sample = Sample {
    parts: ["Pump,", "Seal,", "Kit,", "Bag,", "Crate,"],
    fits: ["Pump,fits,Hiace,,", "Crate,fits,Caravan,,"],
    replacements: ["Kit,replaces,Pump,,,"],
    kits: ["Kit,Seal,1", "Bag,Kit,1", "Crate,Bag,1"],
    stock: ["Kit,{own}", "Bag,{bags}", "Crate,{crates}"],
  }

  is_packed = bags > 0 or crates > 0
  expect run(sample).advice()[..5] == [
    "Need F0001: Pump, 0 in stock",
    "  Fit kit F0003: Kit, {own} in stock",
    "    one way only: Hiace 2005-2015",
    "    the kit doesn't list this part, so check that it has what the job needs",
    if is_packed { "    also packed in kits: see F0003" } else { "Need F0002: Seal, 0 in stock" },
  ]
}

// The code of the family that a part of the list begins with.
fn family_in(text: Str) -> Text { text.trim_prefix("kit ").cut(':').0 }

// Returns how many of the kits that are offered lack something.
fn expect_warnings(results: Results) -> Int {
  var lacking = 0
  for entry in results.files["mechanics_list.txt"].split_text("\nNeed ").list()[1..] {
    var needs = results.contents_of(family_in(entry))
    if needs.is_empty() { needs[family_in(entry)] = 1 }
    for advice in entry.split_text("\n  Fit kit ").list()[1..] {
      held = results.contents_of(family_in(advice))
      if needs.all((family, quantity) => (held.get(family) else 0) >= quantity) { continue }
      notes = advice.cut_text("\n  Fit ").0.cut_text("\n  Open ").0
      expect notes.contains("check that it has what the job needs")
      lacking += 1
    }
  }

  lacking
}

test "a kit that's offered holds all that's needed, or comes with a warning" {
  set_time_limit(120s)
  expect cases_in_random_books((_, results) => expect_warnings(results)) >= 100
}
