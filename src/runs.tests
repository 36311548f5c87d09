// Runs the whole job on a sample, for the other tests.
import ./exports { Export }
import ./model { Model, random_model }
import ./remodel { remodel }
import ./results { Results }
import ./revision { revise }
import ./samples { Sample }

pub fn run(sample: Sample) -> Results {
  remodeled = remodel(sample.texts())
  Results { summary: remodeled.summary(), files: remodeled.files() }
}

// `files` has the earlier results, by name.
pub fn run_since(sample: Sample, files: Map<Text, Text>) -> Results {
  var texts = Map<Export, Text>()
  for file in Export.all {
    if files.get(file.file_name()) is some(text) { texts[file] = text }
  }

  revised = revise(remodel(sample.texts()), texts)
  Results { summary: revised.summary(), files: revised.files() }
}

// Passes each random book that's accepted to `check`, which returns how many cases it looked at.
pub fn cases_in_random_books(check: fn(Model, Results) -> Int) -> Int {
  var cases = 0
  for seed in 0..2000 {
    given = random_model(u64(seed)).without_clashes()
    made = run(given.sample()) catch _ { continue }
    cases += check(given, made)
  }

  cases
}

// Results with just loose parts, each given as a code and a number, with no stock and no vehicles.
pub fn shelved(parts: [Text], retired: [Text] = []) -> Map<Text, Text> {
  Map<Text, Text>.of_pairs([
    ("families.csv", "family,part,kind,description\n{parts.map(row => "{row},loose,\n").join("")}"),
    ("family_vehicles.csv", "family,vehicle,from,to\n"),
    ("kit_contents.csv", "kit_family,content_family,quantity\n"),
    ("opening_stock.csv", "family,part,count\n{parts.map(row => "{row},0\n").join("")}"),
    ("retired.csv", "family\n{retired.join("\n")}"),
  ])
}
