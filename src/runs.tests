// Runs the whole job on a sample, for the other tests.
import ./exports { Export }
import ./model { Model, random_model }
import ./remodel { remodel }
import ./results { Results }
import ./revision { revise }
import ./samples { Sample }
import ./sheets { Refusal }

pub fn run(sample: Sample) -> Results {
  remodeled = remodel(sample.texts())
  Results { summary: remodeled.summary(), files: remodeled.files() }
}

pub fn run_since(sample: Sample, earlier: Map<Export, Text>) -> Results {
  revised = revise(remodel(sample.texts()), earlier)
  Results { summary: revised.summary(), files: revised.files() }
}

// The mistakes that `attempt` is refused for. There are none just if it's accepted.
pub fn mistakes_from<T>(attempt: fn() -> T fails Refusal) -> List<Text> {
  _ = attempt() catch refusal {
    expect not refusal.mistakes.is_empty()
    return refusal.mistakes
  }

  []
}

pub fn mistakes_in(sample: Sample) -> List<Text> { mistakes_from(() => remodel(sample.texts())) }

// Passes each random book that's accepted to `check`, which returns how many cases it looked at.
pub fn cases_in_random_books(check: fn(Model, Results) -> Int) -> Int {
  var cases = 0
  for seed in 0..2000 {
    given = random_model(u64(seed)).without_clashes()
    made = run(given.sample()) catch _ { continue }
    cases += check(given, made)
  }

  cases
}
