import ./runs { plain_files, run_since, shelved }
import ./samples { Sample }

fn changes_since(earlier: Map<Text, Text>, today: Sample) -> List<Text> {
  run_since(today, earlier).files()["changes.txt"].lines().map(line => "{line}")
}

test "parts are moved, added, dropped and recounted, each in its own order and spelling" {
  earlier = shelved(["F10000,old", "F0002,pad", "F9999,Gone", "F0002,kp", "F0001,oil"])
  today = Sample { parts: ["Z,", "KP,", "OIL,", "PAD,", "A,"], stock: ["PAD,20", "KP,14", "Z,4"] }

  expect changes_since(earlier, today) == [
    "Move KP from F0002 to F10002, 14 in stock",
    "Add Z to F10001, 4 in stock",
    "Add A to F10003, 0 in stock",
    "Drop old from F10000, had 0",
    "Drop Gone from F9999, had 0",
    "Recount KP from 0 to 14",
    "Recount PAD from 0 to 20",
    "Retire F9999",
    "Retire F10000",
  ]
}

test "a new order, spelling or description isn't a change, and nor is an earlier retirement" {
  earlier = shelved(["F0002,A 1", "F0003,B"], retired: ["F0001"])
  revised = run_since(Sample { parts: ["b,Belt", "a  1,Pump"] }, earlier)
  expect revised.files()["changes.txt"] == ""
  expect revised.summary().ends_with("\nQueries:        2\nChanges:        0")
}

test "counts that are larger than any in a book are read back and compared exactly" {
  most = Int.max_value()
  earlier = Sample { stock: ["A,{most}", "A,{most}", "B,{most}", "B,{most}"] }
  today = Sample { stock: earlier.stock + ["A,1"] }
  expect changes_since(plain_files(earlier), today)
    == ["Recount A from 18446744073709551614 to 18446744073709551615"]
}
