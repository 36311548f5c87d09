// Reads the results back as the yard would, for tests of what they must never leave unsaid.
import csv
import ./model { Model, random_model }
import ./remodel

pub type Printed { files: Map<Text, Text> }

// Passes each random book that's accepted to `check`, which returns how many cases it looked at.
pub fn cases_in_random_books(check: fn(Model, Printed) -> Int) -> Int {
  var cases = 0
  for seed in 0..2000 {
    given = random_model(u64(seed))
    remodeled = remodel.remodel(given.sample().texts()) catch _ { continue }
    cases += check(given, Printed { files: remodeled.files() })
  }

  cases
}

pub fn Printed.text(self, file: Str) -> Str { @files[file] }

fn Printed.rows(self, file: Str) -> List<List<Text>> { copy csv.rows(@files[file], ',')[1..] }

fn number_in(cell: Str) -> Int { cell.to_int() else panic("the cell should be a number") }

// How many of each family a kit holds. It's empty for a loose part's family.
pub fn Printed.contents_of(self, family: Str) -> Map<Text, Int> {
  rows = @rows("kit_contents.csv").filter(row => row[0] == family)
  Map.of(rows, row => (row[1], number_in(row[2])))
}
