// Compares the whole text of the files and the summary with the model's.
import random
import tasks
import ./model { random_model }
import ./model_files { Expected }
import ./runs { mistakes_from, mistakes_in, run }
import ./samples { Sample }

// Each is a kind of case, which shows as these words in one of the files.
const telltales: List<Text> = [
  "one way only",
  "either way",
  "Open kit",
  "contents differ",
  "doesn't list this part",
  "also packed in kits",
  "in a family alone",
  "is a loose part",
  "row isn't used",
  "isn't offered for P",
  "would be fitted",
]

const other_cases: List<Text> = ["refusal", "shared family", "shared kit family"]

// Returns the kinds of case that this seed's book had. clashes.tests tries it with its clashes in.
fn compare_with_model(seed: u64) -> Set<Text> {
  given = random_model(seed).without_clashes()
  contradicted = given.contradicted_lines()
  remodeled = remodel(given.sample().texts()) catch refusal {
    expect not refusal.mistakes.is_empty()
    for mistake in refusal.mistakes {
      expect contradicted.any(line => mistake.starts_with("replacements.csv:{line}: "))
    }

    return Set<Text>.of(["refusal"])
  }

  expect contradicted.is_empty()
  expected = Expected.of(given)
  files = expected.files()
  expect remodeled.files() == files
  expect remodeled.summary() == expected.summary()

  var met = Set.of(telltales.filter(words => files.any((_, text) => text.contains(words))))
  for parts in expected.families {
    if parts.size == 1 { continue }
    met.add(if given.is_kit(parts[0]) { "shared kit family" } else { "shared family" })
  }

  met
}

test "the files agree with the model" (seed: u64) { _ = compare_with_model(seed) }

test "the model's books include every kind of case" {
  set_time_limit(120s)
  var times_met = Map<Text, Int>()
  for seed in 0..2000 {
    for kind in compare_with_model(u64(seed)) { times_met.increment(kind) }
  }

  expect times_met.keys().sorted() == (telltales + other_cases).sorted()
  expect times_met.all((_, times) => times >= 5)
}

// Types each part's number afresh, in either case and with separators anywhere.
fn retyped(rows: [Text], edit rng: random.Rng) -> List<Text> {
  gaps: List<Text> = ["", "", "-", ".", "/", " ", " - ", "./"]
  rows.map(row => {
    cells = row.split(',').map(cell => {
      digit = cell.strip_prefix("P") else return "{cell}"
      around = List.filled_by(3, _ => "{gaps[rng.below(gaps.size)]}")
      "{around[0]}{if rng.chance(0.5) { "P" } else { "p" }}{around[1]}{digit}{around[2]}"
    })

    cells.join(",")
  })
}

test "however the rows type their numbers, the results or the mistakes are the same" (seed: u64) {
  var rng = random.new(seed)
  sample = random_model(seed).sample()
  typed = Sample {
    ..sample,
    fits: retyped(sample.fits, edit rng),
    replacements: retyped(sample.replacements, edit rng),
    kits: retyped(sample.kits, edit rng),
    stock: retyped(sample.stock, edit rng),
  }

  mistakes = mistakes_in(sample)
  expect mistakes_in(typed) == mistakes
  if mistakes.is_empty() { expect run(typed) == run(sample) }
}

test "kits and their contents are spelled as in parts.csv, however the rows type them" {
  sample = Sample {
    parts: ["16100-39485,", "GWT-116A,", "13568-39016,", "TBK-2KD,", "CK.100,"],
    fits: ["1610039485,fits,Hiace,,", "13568 39016,fits,Hiace,,", "tbk2kd,fits,Hiace,,"],
    replacements: ["GWT116A,same as,16100 39485,,,", "CK100,same as,TBK/2KD,,,"],
    kits: [
      "TBK2KD,1610039485,1",
      "TBK 2KD,1356839016,1",
      "CK-100,gwt 116 a,1",
      "ck100,13568.39016,1",
    ],
    stock: ["TBK2KD,3", "CK 100,2", "1356839016,1"],
  }

  made = run(sample)
  expect made.lines("opening_stock.csv")[1..] == [
    "F0001,16100-39485,0", "F0001,GWT-116A,0", "F0002,13568-39016,1", "F0003,TBK-2KD,3",
    "F0003,CK.100,2",
  ]
  expect made.lines("kit_contents.csv")[1..] == ["F0003,F0001,1", "F0003,F0002,1"]
  expect made.files["queries.txt"] == ""
}

test "a damaged sheet is read or refused, with no panic and no hang" (
  seed: u64,
  sheet: Sheet,
  position: u16,
  inserted: Text,
  removed: u8,
) {
  var texts = random_model(seed).sample().texts()
  text = copy texts[sheet]
  at = Int(position) % text.size
  texts[sheet] = "{text[..at]}{inserted}{text[min(at + removed % 8, text.size)..]}"
  tasks.isolated(limits: tasks.Limits { cpu: :total(5s), memory: 1 << 28 }, () => {
    _ = mistakes_from(() => remodel(texts))
  })
}
