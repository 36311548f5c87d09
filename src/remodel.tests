// Compares the files that are written with the model's answers.
import tasks
import ./model { Slot, all_parts, random_model }

fn rows_of(file: Str) -> List<List<Text>> {
  file.lines()[1..].map(line => line.split(',').map(cell => "{cell}"))
}

fn number_in(text: Str) -> Int {
  text.trim_chars(ascii_set("PV")).to_int() else panic("a number")
}

fn slots_in(vehicle: Str, from: Str, to: Str) -> List<Slot> {
  var slots = List<Slot>()
  for year in number_in(from)..=number_in(to) {
    slots.push(Slot { vehicle: number_in(vehicle), year })
  }

  slots
}

// Rewrites the mechanic's list with one fact on each line.
fn facts_in(list: Str) -> List<Text> {
  var facts = List<Text>(), needed = "", source = ""
  for line in list.lines() {
    (before, after) = line.trim().cut(':')
    match before.words().list() {
      ["Need", .., family] => needed = family
      ["Fit" | "Open", .., family] => source = family
      ["each", "holds", quantity] => facts.push("{source} holds {quantity} {needed}")
      ["one", "way", "only"] | ["either", "way"] => for span in (after else "").split(',') {
        (vehicle, years) = span.trim().cut(' ')
        (from, to) = (years else "").cut('-')
        for slot in slots_in(vehicle, from, to else from) {
          facts.push("{source} for {needed} {before} {slot}")
        }
      }
      else => {}
    }
  }

  facts
}

type Met = refusal | shared_family | shared_kit_family | one_way | either_way

// Returns the kinds of case that this seed's book had.
fn compare_with_model(seed: u64) -> Set<Met> {
  expected = random_model(seed)
  if expected.contradicts_itself() {
    expect remodel(expected.sample().texts()) fails sheets.Refusal { .. }
    return Set.of([Met.refusal])
  }

  files = remodel(expected.sample().texts()).files
  slots = expected.slots()
  answers = slots.map(slot => expected.answers(slot))
  members = rows_of(files["families.csv"]).sorted_by(row => number_in(row[2]))
  expect members.map(row => number_in(row[2])) == all_parts()
  family = members.map(row => row[0])

  var met = Set<Met>(), vehicles = Set<Text>(), contents = Set<Text>(), facts = Set<Text>()
  for a in all_parts() {
    expect (members[a][1] == "kit") == expected.is_kit(a)
    for b in all_parts() {
      expect (family[a] == family[b]) == expected.are_family(a, b, answers)
      if a != b and family[a] == family[b] {
        met.add(if expected.is_kit(a) { Met.shared_kit_family } else { Met.shared_family })
      }

      quantity = expected.amount_like(a, b, answers)
      if quantity > 0 {
        contents.add("{family[a]},{family[b]},{quantity}")
        facts.add("{family[a]} holds {quantity} {family[b]}")
      }

      for at, can in answers {
        if not can[a][b] { continue }
        vehicles.add("{family[a]} {slots[at]}")
        if family[a] == family[b] { continue }
        way = if can[b][a] { "either way" } else { "one way only" }
        facts.add("{family[a]} for {family[b]} {way} {slots[at]}")
        met.add(if can[b][a] { Met.either_way } else { Met.one_way })
      }
    }
  }

  written_vehicles = rows_of(files["family_vehicles.csv"])
    .flat_map(row => slots_in(row[1], row[2], row[3]).map(slot => "{row[0]} {slot}"))
  expect written_vehicles.sorted() == vehicles.keys().sorted()
  expect rows_of(files["kit_contents.csv"]).map(row => row.join(",")).sorted()
    == contents.keys().sorted()
  expect rows_of(files["opening_stock.csv"]).map(row => row.join(",")).sorted()
    == all_parts().map(part => "{family[part]},P{part},{expected.count_of(part)}").sorted()
  expect facts_in(files["mechanics_list.txt"]).sorted() == facts.keys().sorted()
  met
}

test "the files agree with the model" (seed: u64) { _ = compare_with_model(seed) }

test "the model's books include every kind of case" {
  set_time_limit(120s)
  var times_met = Map<Met, Int>()
  for seed in 0..2000 {
    for kind in compare_with_model(u64(seed)) { times_met.increment(kind) }
  }

  expect times_met.size == Met.all.size and times_met.all((_, times) => times >= 5)
}

test "a damaged sheet is read or refused, with no panic and no hang" (
  seed: u64,
  sheet: Sheet,
  position: u16,
  inserted: Text,
  removed: u8,
) {
  var texts = random_model(seed).sample().texts()
  text = copy texts[sheet]
  at = Int(position) % text.size
  texts[sheet] = "{text[..at]}{inserted}{text[min(at + removed % 8, text.size)..]}"
  tasks.isolated(limits: tasks.Limits { cpu: :total(5s), memory: 1 << 28 }, () => {
    _ = remodel(texts) catch refusal {
      expect not refusal.mistakes.is_empty()
      return
    }
  })
}
