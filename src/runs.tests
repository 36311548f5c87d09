// Earlier results, and runs that go on from them, for the other tests.
import ./exports { Export }
import ./remodel
import ./revision { Revision, revise }
import ./samples { Sample }

pub fn plain_files(sample: Sample) -> Map<Text, Text> { remodel.remodel(sample.texts()).files() }

// `files` has the earlier results, by name.
pub fn run_since(sample: Sample, files: Map<Text, Text>) -> Revision {
  var texts = Map<Export, Text>()
  for file in Export.all {
    if files.get(file.file_name()) is some(text) { texts[file] = text }
  }

  revise(remodel.remodel(sample.texts()), texts)
}

// Results with just loose parts, each given as a code and a number, with no stock and no vehicles.
pub fn shelved(parts: [Text], retired: [Text] = []) -> Map<Text, Text> {
  Map<Text, Text>.of_pairs([
    ("families.csv", "family,part,kind,description\n{parts.map(row => "{row},loose,\n").join("")}"),
    ("family_vehicles.csv", "family,vehicle,from,to\n"),
    ("kit_contents.csv", "kit_family,content_family,quantity\n"),
    ("opening_stock.csv", "family,part,count\n{parts.map(row => "{row},0\n").join("")}"),
    ("retired.csv", "family\n{retired.join("\n")}"),
  ])
}
