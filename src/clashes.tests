import ./model { Holding, Link, Model, Scope, random_model }
import ./runs { mistakes_from, mistakes_in, run }
import ./samples { Sample }

test "a swap can be one way, except on the Caravan" {
  sample = Sample {
    parts: ["OLD,", "NEW,"],
    fits: ["OLD,fits,Hiace,,", "OLD,fits,Caravan,,"],
    replacements: ["NEW,replaces,OLD,,,", "OLD,same as,NEW,Caravan,,"],
    stock: ["OLD,3", "NEW,4"],
  }

  made = run(sample)
  expect made.summary
    == "Parts:          2\nFamilies:       2\nOpening stock:  7\nQueries:        0"
  expect made.files["mechanics_list.txt"].contains(
    "    one way only: Hiace 2005-2015\n    either way: Caravan 2001-2012\n"
  )
}

// Every way to fill in a row's vehicle and years, including not at all.
fn all_scopes(vehicles: [Scope]) -> List<Scope?> {
  var scopes: List<Scope?> = [none]
  for whole in vehicles {
    for from in whole.from..=whole.to {
      for to in from..=whole.to { scopes.push(Scope { ..whole, from, to }) }
    }
  }

  scopes
}

test "a 'same as' row is accepted just if it leaves a 'replaces' row alone, or is narrower" {
  set_time_limit(120s)
  fleet: List<Scope> = [
    Scope { vehicle: 0, from: 2001, to: 2003 },
    Scope { vehicle: 1, from: 2002, to: 2003 },
  ]

  vehicles = fleet[..each(0..=2)]
  scopes = all_scopes(vehicles)
  one_way = Link { part: 1, other: 0, is_mutual: false, scope: each(scopes) }
  (part, other) = each((0, 1), (1, 0))
  same = Link { part, other, is_mutual: true, scope: each(scopes) }
  (same_line, one_way_line) = each((2, 3), (3, 2))
  given = Model {
    vehicles,
    links: if same_line == 2 { [same, one_way] } else { [one_way, same] },

    // Either part may be a kit, though a row that gives a loose part for one isn't followed.
    holdings: [Holding { kit: each(0, 1, 2), part: 3, quantity: 1 }],
  }

  one_way_years = given.slots().filter(slot => one_way.holds_on(slot))
  same_years = given.slots().filter(slot => same.holds_on(slot))
  shared = same_years.count(slot => one_way_years.has(slot))
  is_allowed = shared == 0 or shared == same_years.size < one_way_years.size
  mistakes = mistakes_in(given.sample())
  expect mistakes.size == if is_allowed { 0 } else { 1 }
  for mistake in mistakes {
    expect mistake.starts_with("replacements.csv:{same_line}: ")
    expect mistake.contains(" line {one_way_line},")
  }
}

test "a random book is refused at just the rows that clash in the model" {
  set_time_limit(120s)
  var refused = 0
  for seed in 0..2000 {
    given = random_model(u64(seed))
    var expected = List<Text>()
    for at, link in given.links {
      if given.is_clashing(link) { expected.push("replacements.csv:{at + 2}") }
    }

    // The book is only read, since a whole run would also refuse its loops.
    mistakes = mistakes_from(() => given.sample().book())
    expect mistakes.map(mistake => "{mistake.cut_text(": ").0}") == expected
    if not mistakes.is_empty() { refused += 1 }
  }

  expect refused >= 100
}
