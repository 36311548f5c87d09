// Cells and numbers that the model's books don't have.
import ./codes { Codes }
import ./remodel
import ./runs { run }
import ./samples { Sample }

// Reads a file back, without its header, and puts a bar between the cells.
fn read_back(sample: Sample, file: Str) -> List<Text> {
  run(sample).rows(file).map(row => row.join("|"))
}

test "a comma or a quote in a name doesn't move a count or a year to another column" {
  sample = Sample {
    vehicles: [`"Hiace, ""Shark""",2005,2015`],
    parts: [`"12,5 mm","1/2"" stud, Ø12"`],
    fits: [`"12,5 mm",fits,"Hiace, ""Shark""",2008,`],
    stock: [`"12,5 mm",7`],
  }

  expect read_back(sample, "families.csv") == [`F0001|loose|12,5 mm|1/2" stud, Ø12`]
  expect read_back(sample, "family_vehicles.csv") == [`F0001|Hiace, "Shark"|2008|2015`]
  expect read_back(sample, "opening_stock.csv") == ["F0001|12,5 mm|7"]
}

test "the largest counts and quantities are written exactly" {
  (most, twice) = (Int.max_value(), "18446744073709551614")
  sample = Sample {
    parts: ["A,", "B,", "K,"],
    fits: ["A,fits,Hiace,,"],
    replacements: ["B,same as,A,,,"],
    kits: ["K,A,{most}", "K,B,{most}"],
    stock: ["A,{most}", "B,{most}", "K,{most}", "K,{most}"],
  }

  expect read_back(sample, "kit_contents.csv") == ["F0002|F0001|{twice}"]
  expect read_back(sample, "opening_stock.csv")
    == ["F0001|A|{most}", "F0001|B|{most}", "F0002|K|{twice}"]
  made = run(sample)
  expect made.files["mechanics_list.txt"].contains("Need F0001: A or B, {twice} in stock\n")
  expect made.summary.contains("Opening stock:  36893488147419103228\n")
}

test "the first and last possible years are written, and the ones between aren't gained" {
  sample = Sample {
    vehicles: ["Any,1000,9999"],
    parts: ["A,", "B,"],
    fits: ["A,fits,Any,9999,", "A,fits,Any,,1000", "B,fits,Any,,", "B,does not fit,Any,1001,9998"],
    replacements: ["B,same as,A,,,"],
  }

  expect read_back(sample, "family_vehicles.csv") == ["F0001|Any|1000|1000", "F0001|Any|9999|9999"]
}

test "an empty book gives files with just their headers" {
  file = each("families.csv", "family_vehicles.csv", "kit_contents.csv", "opening_stock.csv")
  expect read_back(Sample { vehicles: [], parts: [] }, file) == []
}

test "every file goes in order of code, by number" {
  sample = Sample {
    parts: ["A,", "B,", "K,"],
    fits: ["A,fits,Hiace,,", "K,fits,Caravan,,"],
    replacements: ["B,replaces,A,,,"],
    kits: ["K,A,1", "K,B,2"],
  }

  files = remodel.remodel(sample.texts()).files_with(Codes { items: [10000, 9999, 7] })
  expect files["families.csv"].ends_with("\nF0007,kit,K,\nF9999,loose,B,\nF10000,loose,A,\n")
  expect files["family_vehicles.csv"].ends_with(
    "\nF0007,Caravan,2001,2012\nF9999,Hiace,2005,2015\nF10000,Hiace,2005,2015\n"
  )
  expect files["kit_contents.csv"].ends_with("\nF0007,F9999,2\nF0007,F10000,1\n")
  expect files["opening_stock.csv"].ends_with("\nF0007,K,0\nF9999,B,0\nF10000,A,0\n")
  expect files["mechanics_list.txt"].lines().filter(line => line.ends_with("in stock")) == [
    "Need F9999: B, 0 in stock",
    "  Open kit F0007: K, 0 in stock",
    "Need F10000: A, 0 in stock",
    "  Open kit F0007: K, 0 in stock",
    "  Fit F9999: B, 0 in stock",
  ]
}
