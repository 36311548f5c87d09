// Reads a run's results back as the yard would, for the other tests.
import csv
import ./exports { Export }
import ./model { Slot }

// What a run prints, and the files that it saves, by name.
pub data Results { summary: Text, files: Map<Text, Text> }

pub fn Results.lines(self, file: Str) -> List<Text> { @files[file].lines().map(line => "{line}") }

// The files that `--since` reads back.
pub fn Results.exports(self) -> Map<Export, Text> {
  saved = Export.all.filter(file => @files.has(file.file_name()))
  Map.of(saved, file => (file, copy @files[file.file_name()]))
}

// The cells of a CSV file, without its header.
pub fn Results.rows(self, file: Str) -> List<List<Text>> {
  rows = csv.rows(@files[file], ',') catch _ { panic("the file should be CSV") }
  copy rows[1..]
}

// The lines of the mechanic's list, without the three of its heading and the blank ones.
pub fn Results.advice(self) -> List<Text> {
  @lines("mechanics_list.txt")[3..].filter(line => not line.is_empty())
}

fn number_in(cell: Str) -> Int { cell.to_int() else panic("the cell should be a number") }

// How many of each family a kit holds. It's empty for a loose part's family.
pub fn Results.contents_of(self, family: Str) -> Map<Text, Int> {
  rows = @rows("kit_contents.csv").filter(row => row[0] == family)
  Map.of(rows, row => (row[1], number_in(row[2])))
}

// The model years that are listed for the part's family.
pub fn Results.slots_of(self, part: Int) -> List<Slot> {
  members = @rows("families.csv")
  member = members.first_where(row => row[2] == "P{part}") else panic("every part is listed")
  @rows("family_vehicles.csv")
    .filter(row => row[0] == member[0])
    .flat_map(row => slots_in(row[1], row[2], row[3]))
}

fn slots_in(vehicle: Str, from: Str, to: Str) -> List<Slot> {
  List.filled_by(number_in(to) - number_in(from) + 1, later => {
    Slot { vehicle: number_in(vehicle.trim_prefix("V")), year: number_in(from) + later }
  })
}

// The model years in a label such as "V0 2001-2003, V1 2004".
pub fn labeled_slots(label: Str) -> List<Slot> {
  label.split_text(", ").list().flat_map(span => {
    (vehicle, some(years)) = span.cut(' ') else panic("a span has years")
    (from, to) = years.cut('-')
    slots_in(vehicle, from, to else from)
  })
}
