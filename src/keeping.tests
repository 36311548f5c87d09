import ./results { Results }
import ./runs { run, run_since }
import ./samples { EarlierSample, Sample }

// Each part's code, and then the retired codes.
fn codes_in(made: Results) -> List<Text> {
  made.lines("opening_stock.csv")[1..].map(row => "{row.cut_last(',').0}")
    + made.lines("retired.csv")[1..].map(code => "{code} is retired")
}

// A, B and C are one family, and D is another.
fn merged(take stock: List<Text>) -> Sample {
  Sample { fits: ["A,fits,Hiace,,"], replacements: ["B,same as,A,,,", "C,same as,A,,,"], stock }
}

test "a part that's put first takes a new code, and not every other family's" {
  earlier = run(Sample { parts: ["A,", "B 1,"] }).exports()
  made = run_since(Sample { parts: ["New,", "b  1,", "a,"] }, earlier)
  expect codes_in(made) == ["F0001,a", "F0002,b 1", "F0003,New"]
}

test "merged families keep the code with most stock today, and then the one with most parts" {
  earlier = EarlierSample.of_loose(["F0001,A", "F0002,B", "F0002,C", "F0003,D"]).texts()
  expect codes_in(run_since(merged(["A,5", "B,2", "C,2"]), earlier))
    == ["F0001,A", "F0001,B", "F0001,C", "F0003,D", "F0002 is retired"]
  expect codes_in(run_since(merged(["A,4", "B,2", "C,2"]), earlier))
    == ["F0002,A", "F0002,B", "F0002,C", "F0003,D", "F0001 is retired"]
}

test "a tie goes to the lowest code by number, and then to a plain run's first family" {
  two_codes = EarlierSample.of_loose(["F10000,A", "F9999,B"]).texts()
  expect codes_in(run_since(merged([]), two_codes))
    == ["F9999,A", "F9999,B", "F9999,C", "F10001,D", "F10000 is retired"]
  one_code = EarlierSample.of_loose(["F0007,D", "F0007,C"]).texts()
  expect codes_in(run_since(merged([]), one_code)) == ["F0007,A", "F0007,B", "F0007,C", "F0008,D"]
}

test "a family whose best code is taken goes on to its next" {
  earlier = EarlierSample.of_loose(["F0001,A", "F0001,D", "F0002,B"]).texts()
  expect codes_in(run_since(merged(["A,5", "B,1", "D,6"]), earlier))
    == ["F0001,D", "F0002,A", "F0002,B", "F0002,C"]
}

test "a part that becomes a kit, or stops being one, gives up its code" {
  loose = Sample { parts: ["A,", "B,"] }
  first = run_since(Sample { ..loose, kits: ["A,B,1"] }, run(loose).exports())
  expect codes_in(first) == ["F0002,B", "F0003,A", "F0001 is retired"]
  expect codes_in(run_since(loose, first.exports()))
    == ["F0002,B", "F0004,A", "F0001 is retired", "F0003 is retired"]
}

test "new codes count on from the highest, even if it's retired" {
  earlier = EarlierSample.of_loose(["F0002,B", "F0004,Z"], retired: ["F10000", "F0009"]).texts()
  expect codes_in(run_since(Sample { parts: ["A,", "B,"] }, earlier))
    == ["F0002,B", "F10001,A", "F0004 is retired", "F0009 is retired", "F10000 is retired"]
}

test "going on from an empty book gives a plain run's codes" {
  files = run_since(merged([]), run(Sample { parts: [] }).exports()).files
  expect run(merged([])).files.all((name, text) => files[name] == text)
  expect files["retired.csv"] == "family\n"
}

test "the last possible code can be kept, and none is given after it" {
  last = "F{Int.max_value()}"
  earlier = EarlierSample.of_loose(["{last},A"]).texts()
  expect codes_in(run_since(Sample { parts: ["A,"] }, earlier)) == ["{last},A"]
  expect run_since(Sample { parts: ["A,", "B,"] }, earlier) fails Refusal {
    mistakes: ["there are no codes left after F9223372036854775807"],
  }
}
