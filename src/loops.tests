import ./model { Link, Model, random_model }
import ./remodel
import ./samples { Sample }

fn loops_in(replacements: List<Text>) -> List<Text> {
  read = Sample { fits: ["A,fits,Hiace,,", "A,fits,Caravan,,"], replacements }.book()
  refuse_loops(read, bands.bands_of(read)) catch refusal { return refusal.mistakes }
  []
}

test "a copy of both an old part and its replacement is refused, once" {
  expect loops_in(["B,replaces,A,,,", "C,same as,A,,,", "C,same as,B,,,"]) == [
    "replacements.csv:2: B replaces A one way only, but on Hiace 2005-2015 other rows lead back: "
      + "A replaces C (line 3) and C replaces B (line 4)",
  ]
}

test "a ring of one-way replacements is refused" {
  expect loops_in(["B,replaces,A,,,", "C,replaces,B,,,", "A,replaces,C,Caravan,2012,"]) == [
    "replacements.csv:2: B replaces A one way only, but on Caravan 2012 other rows lead back: "
      + "A replaces C (line 4) and C replaces B (line 3)",
  ]
}

test "it's no loop if a row returns the replacement, or the rows are for different years" {
  expect loops_in(["B,replaces,A,,,", "C,same as,A,,,", "C,same as,B,,,", "A,replaces,B,,,"]) == []
  expect loops_in(["B,replaces,A,,,", "C,same as,A,Hiace,,2009", "C,same as,B,Hiace,2010,"]) == []
}

// Follows README.md's advice for each loop that's reported, and returns how many rows that added.
fn mend_loops(edit given: Model) -> Int {
  _ = remodel.remodel(given.sample().texts()) catch refusal {
    mistake = refusal.mistakes[0]
    expect mistake.contains("other rows lead back")
    line = mistake.split(':').get(1)?.to_int() else panic("a mistake has a line")
    row = given.links[line - 2]
    opposite = Link { ..row, part: row.other, other: row.part }
    expect not row.is_mutual and not given.links.has(opposite)
    given.links.push(opposite)
    return mend_loops(edit given) + 1
  }

  0
}

test "any loop is mended by the opposite 'replaces' row, with the same vehicle and years" {
  set_time_limit(120s)
  var added = 0
  for seed in 0..2000 {
    var given = random_model(u64(seed)).without_clashes()
    added += mend_loops(edit given)
  }

  expect added >= 100
}
