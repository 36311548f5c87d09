import ./samples { Sample }

fn loops_in(replacements: List<Text>) -> List<Text> {
  read = Sample { fits: ["A,fits,Hiace,,", "A,fits,Caravan,,"], replacements }.book()
  refuse_loops(read, bands.bands_of(read)) catch refusal { return refusal.mistakes }
  []
}

test "a copy of both an old part and its replacement is refused, once" {
  expect loops_in(["B,replaces,A,,,", "C,same as,A,,,", "C,same as,B,,,"]) == [
    "replacements.csv:2: B replaces A one way only, but on Hiace 2005-2015 other rows lead back: "
      + "A replaces C (line 3) and C replaces B (line 4)",
  ]
}

test "a ring of one-way replacements is refused" {
  expect loops_in(["B,replaces,A,,,", "C,replaces,B,,,", "A,replaces,C,Caravan,2012,"]) == [
    "replacements.csv:2: B replaces A one way only, but on Caravan 2012 other rows lead back: "
      + "A replaces C (line 4) and C replaces B (line 3)",
  ]
}

test "it's no loop if a row returns the replacement, or the rows are for different years" {
  expect loops_in(["B,replaces,A,,,", "C,same as,A,,,", "C,same as,B,,,", "A,replaces,B,,,"]) == []
  expect loops_in(["B,replaces,A,,,", "C,same as,A,Hiace,,2009", "C,same as,B,Hiace,2010,"]) == []
}
