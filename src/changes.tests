import ./runs { run, run_since }
import ./samples { EarlierSample, Sample }

test "parts are moved, added, dropped and recounted, each in its own order and spelling" {
  earlier = EarlierSample.of_loose([
    "F10000,old", "F0002,pad", "F9999,Gone", "F0002,kp", "F0001,oil",
  ]).texts()
  today = Sample { parts: ["Z,", "KP,", "OIL,", "PAD,", "A,"], stock: ["PAD,20", "KP,14", "Z,4"] }

  expect run_since(today, earlier).lines("changes.txt") == [
    "Move KP from F0002 to F10002, 14 in stock",
    "Add Z to F10001, 4 in stock",
    "Add A to F10003, 0 in stock",
    "Drop old from F10000, had 0",
    "Drop Gone from F9999, had 0",
    "Recount KP from 0 to 14",
    "Recount PAD from 0 to 20",
    "Retire F9999",
    "Retire F10000",
  ]
}

test "a new order, spelling or description isn't a change, and nor is an earlier retirement" {
  earlier = EarlierSample.of_loose(["F0002,A 1", "F0003,B"], retired: ["F0001"]).texts()
  revised = run_since(Sample { parts: ["b,Belt", "a  1,Pump"] }, earlier)
  expect revised.files["changes.txt"] == ""
  expect revised.summary.ends_with("\nQueries:        2\nChanges:        0")
}

test "counts that are larger than any in a book are read back and compared exactly" {
  most = Int.max_value()
  earlier = Sample { stock: ["A,{most}", "A,{most}", "B,{most}", "B,{most}"] }
  today = Sample { stock: earlier.stock + ["A,1"] }
  expect run_since(today, run(earlier).exports()).lines("changes.txt")
    == ["Recount A from 18446744073709551614 to 18446744073709551615"]
}

test "years are lost and gained by code, vehicle and year, with consecutive years on one line" {
  earlier = Sample {
    vehicles: ["HIACE,2005,2015", "caravan,2001,2012", "Dyna,2001,2012"],
    parts: ["B,", "A,"],
    fits: ["A,fits,Hiace,,", "A,fits,Caravan,,2003", "A,fits,Dyna,,", "B,fits,Hiace,2010,2010"],
  }

  today = Sample {
    vehicles: ["Hiace,2005,2016", "CARAVAN,2001,2012", "bongo,2001,2002"],
    parts: ["A,", "B,"],
    fits: ["A,fits,Hiace,2008,", "A,does not fit,Hiace,2010,2010", "A,fits,Caravan,2003,2005"]
      + ["A,fits,Bongo,,", "B,fits,Hiace,2009,2011"],
  }

  expect run_since(today, run(earlier).exports()).lines("changes.txt") == [
    "F0002 loses caravan 2001-2002",
    "F0002 loses Dyna 2001-2012",
    "F0002 loses HIACE 2005-2007",
    "F0002 loses HIACE 2010",
    "F0001 gains Hiace 2009",
    "F0001 gains Hiace 2011",
    "F0002 gains bongo 2001-2002",
    "F0002 gains CARAVAN 2004-2005",
    "F0002 gains Hiace 2016",
  ]
}

test "a kept kit's contents are compared by code, and new or retired codes have no such lines" {
  most = Int.max_value()
  earlier = Sample {
    parts: ["A,", "B,", "C,", "K,", "Old,"],
    fits: ["A,fits,Hiace,,", "Old,fits,Hiace,,"],
    replacements: ["B,same as,A,,,"],
    kits: ["K,A,{most}", "K,B,{most}", "K,C,1", "Old,A,1"],
  }

  today = Sample {
    parts: ["D,", "A,", "B,", "K,", "New,"],
    fits: ["A,fits,Hiace,,", "New,fits,Hiace,,"],
    replacements: ["B,same as,A,,,"],
    kits: ["K,D,3", "K,B,2", "New,A,1"],
  }

  lines = run_since(today, run(earlier).exports()).lines("changes.txt")
  expect lines.filter(line => line.starts_with("F")) == [
    "F0003 holds 2 of F0001, not 18446744073709551614",
    "F0003 holds 0 of F0002, not 1",
    "F0003 holds 3 of F0005, not 0",
  ]
}

test "any name that a book may have is read back as the same name" (typed: Text) {
  cell = `"` + typed.replace(`"`, `""`) + `"`
  sample = Sample {
    vehicles: ["{cell},2005,2015"],
    parts: ["{cell},{cell}"],
    fits: ["{cell},fits,{cell},,"],
  }

  earlier = run(sample).exports() catch _ { return }
  expect run_since(sample, earlier).lines("changes.txt") == []
}
