// Compares the whole text of the files and the summary with the model's.
import tasks
import ./model { random_model }
import ./model_files { Expected }

// Each is a kind of case, which shows as these words in one of the files.
const telltales: List<Text> = [
  "one way only",
  "either way",
  "Open kit",
  "contents differ",
  "doesn't list this part",
  "in a family alone",
  "is a loose part",
  "row isn't used",
  "isn't offered for P",
  "would be fitted",
]

const other_cases: List<Text> = ["refusal", "shared family", "shared kit family"]

// Returns the kinds of case that this seed's book had. clashes.tests tries it with its clashes in.
fn compare_with_model(seed: u64) -> Set<Text> {
  given = random_model(seed).without_clashes()
  contradicted = given.contradicted_lines()
  remodeled = remodel(given.sample().texts()) catch refusal {
    expect not refusal.mistakes.is_empty()
    for mistake in refusal.mistakes {
      expect contradicted.any(line => mistake.starts_with("replacements.csv:{line}: "))
    }

    return Set<Text>.of(["refusal"])
  }

  expect contradicted.is_empty()
  expected = Expected.of(given)
  files = expected.files()
  expect remodeled.files() == files
  expect remodeled.summary() == expected.summary()

  var met = Set.of(telltales.filter(words => files.any((_, text) => text.contains(words))))
  for parts in expected.families {
    if parts.size == 1 { continue }
    met.add(if given.is_kit(parts[0]) { "shared kit family" } else { "shared family" })
  }

  met
}

test "the files agree with the model" (seed: u64) { _ = compare_with_model(seed) }

test "the model's books include every kind of case" {
  set_time_limit(120s)
  var times_met = Map<Text, Int>()
  for seed in 0..2000 {
    for kind in compare_with_model(u64(seed)) { times_met.increment(kind) }
  }

  expect times_met.keys().sorted() == (telltales + other_cases).sorted()
  expect times_met.all((_, times) => times >= 5)
}

test "a damaged sheet is read or refused, with no panic and no hang" (
  seed: u64,
  sheet: Sheet,
  position: u16,
  inserted: Text,
  removed: u8,
) {
  var texts = random_model(seed).sample().texts()
  text = copy texts[sheet]
  at = Int(position) % text.size
  texts[sheet] = "{text[..at]}{inserted}{text[min(at + removed % 8, text.size)..]}"
  tasks.isolated(limits: tasks.Limits { cpu: :total(5s), memory: 1 << 28 }, () => {
    _ = remodel(texts) catch refusal {
      expect not refusal.mistakes.is_empty()
      return
    }
  })
}
