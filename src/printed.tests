// Reads the results back as the yard would, for tests of what they must never leave unsaid.
import csv
import ./model { Model, Slot, random_model }
import ./remodel

pub type Printed { files: Map<Text, Text> }

// Passes each random book that's accepted to `check`, which returns how many cases it looked at.
pub fn cases_in_random_books(check: fn(Model, Printed) -> Int) -> Int {
  var cases = 0
  for seed in 0..2000 {
    given = random_model(u64(seed)).without_clashes()
    remodeled = remodel.remodel(given.sample().texts()) catch _ { continue }
    cases += check(given, Printed { files: remodeled.files() })
  }

  cases
}

pub fn Printed.text(self, file: Str) -> Str { @files[file] }

fn Printed.rows(self, file: Str) -> List<List<Text>> {
  rows = csv.rows(@files[file], ',') catch _ { panic("the file should be CSV") }
  copy rows[1..]
}

fn number_in(cell: Str) -> Int { cell.to_int() else panic("the cell should be a number") }

// How many of each family a kit holds. It's empty for a loose part's family.
pub fn Printed.contents_of(self, family: Str) -> Map<Text, Int> {
  rows = @rows("kit_contents.csv").filter(row => row[0] == family)
  Map.of(rows, row => (row[1], number_in(row[2])))
}

// The model years that are listed for the part's family.
pub fn Printed.slots_of(self, part: Int) -> List<Slot> {
  members = @rows("families.csv")
  member = members.first_where(row => row[2] == "P{part}") else panic("every part is listed")
  @rows("family_vehicles.csv")
    .filter(row => row[0] == member[0])
    .flat_map(row => slots_in(row[1], row[2], row[3]))
}

fn slots_in(vehicle: Str, from: Str, to: Str) -> List<Slot> {
  List.filled_by(number_in(to) - number_in(from) + 1, later => {
    Slot { vehicle: number_in(vehicle.trim_prefix("V")), year: number_in(from) + later }
  })
}

// The model years in a label such as "V0 2001-2003, V1 2004".
pub fn labeled_slots(label: Str) -> List<Slot> {
  label.split_text(", ").list().flat_map(span => {
    (vehicle, some(years)) = span.cut(' ') else panic("a span has years")
    (from, to) = years.cut('-')
    slots_in(vehicle, from, to else from)
  })
}
