// Runs the whole job on a sample, for the other tests.
import ./exports { Export }
import ./model { Model, random_model }
import ./remodel { remodel }
import ./results { Results }
import ./revision { revise }
import ./samples { Sample }

pub fn run(sample: Sample) -> Results {
  remodeled = remodel(sample.texts())
  Results { summary: remodeled.summary(), files: remodeled.files() }
}

pub fn run_since(sample: Sample, earlier: Map<Export, Text>) -> Results {
  revised = revise(remodel(sample.texts()), earlier)
  Results { summary: revised.summary(), files: revised.files() }
}

// Passes each random book that's accepted to `check`, which returns how many cases it looked at.
pub fn cases_in_random_books(check: fn(Model, Results) -> Int) -> Int {
  var cases = 0
  for seed in 0..2000 {
    given = random_model(u64(seed)).without_clashes()
    made = run(given.sample()) catch _ { continue }
    cases += check(given, made)
  }

  cases
}
