import ./inventory { VehicleYears }
import ./runs { mistakes_from }
import ./samples { EarlierSample }
import ./years { Years }

const sample = EarlierSample {
  families: ["F0001,loose,A,", "F0001,loose,B,", "F0003,kit,K,Pump kit"],
  family_vehicles: ["F0001,Hiace,2005,2009", "F0001,Hiace,2011,2015"],
  kit_contents: ["F0003,F0001,2"],
  opening_stock: ["F0001,A,2", "F0001,B,4", "F0003,K,3"],
  retired: ["F0002"],
}

test "all five files are read" {
  found = read_earlier(sample.texts())
  expect found.parts.values() == [
    Stocked { number: "A", code: 1, count: 2 },
    Stocked { number: "B", code: 1, count: 4 },
    Stocked { number: "K", code: 3, count: 3 },
  ]
  years: List<Years> = [Years { first: 2005, last: 2009 }, Years { first: 2011, last: 2015 }]
  expect found.families.keys() == [1, 3] and found.retired.keys() == [2]
  expect found.families[1].vehicles.values() == [VehicleYears { name: "Hiace", years }]
  expect found.families[3] == Coded { is_kit: true, contents: Map<Code, i128>.of_pairs([(1, 2)]) }
}

test "the files are read like the book's sheets, as after a spreadsheet has saved them" {
  var texts = sample.texts()
  texts[:opening_stock] =
    "\u{feff}Count,Comment, Part,FAMILY\r\n3,,k,F0003\r\n,,,\r\n 4,shelf 3,b ,f0001\r\n02,,A,F0001"
  texts[:families] =
    "family,part,kind,description\nF0001,A,Loose,\nF0001,B,Loose,\nF0003,K,kit,Pump kit\n"
  texts[:retired].add("\nF0002\n")
  expect read_earlier(texts) == read_earlier(sample.texts())
}

test "a row that's wrong is reported at its file and line" {
  (file, row, mistake) = each<(Export, Str, Str)>(
    (:families, "F0004,box,C,", "5: the kind must be 'loose' or 'kit'"),
    (:families, "F0004,loose,,", "5: the 'part' cell is empty"),
    (:families, "F0004,loose,a,", "5: part 'a' is listed twice"),
    (:families, "F0001,kit,C,", "5: F0001 has both a loose part and a kit"),
    (:families, "F0003,loose,C,", "5: F0003 has both a loose part and a kit"),
    (:families, "F0004,loose,C,", "5: part 'C' isn't in opening_stock.csv"),
    (:family_vehicles, "F0002,Hiace,2005,2009", "4: F0002 isn't in families.csv"),
    (:family_vehicles, "F0003,,2005,2009", "4: the 'vehicle' cell is empty"),
    (:family_vehicles, "F0003,Hiace,2005,", "4: the 'to' cell is empty"),
    (:family_vehicles, "F0003,Hiace,05,2009", "4: '05' isn't a four-digit year"),
    (:family_vehicles, "F0003,Hiace,2009,2005", "4: the years 2009 to 2005 run backward"),
    (:kit_contents, "F0004,F0001,1", "3: F0004 isn't in families.csv"),
    (:kit_contents, "F0003,F0002,1", "3: F0002 isn't in families.csv"),
    (:kit_contents, "F0001,F0003,1", "3: F0001 is loose in families.csv"),
    (:kit_contents, "F0003,F0001,0", "3: the quantity must be at least 1"),
    (:kit_contents, "F0003,F0001,2", "3: F0001 is listed twice in F0003"),
    (:opening_stock, "F0001,C,1", "5: part 'C' isn't in families.csv"),
    (:opening_stock, "F0001,b,4", "5: part 'b' is listed twice"),
    (:retired, "F0003", "3: F0003 is retired, but is still in families.csv"),
  )

  var texts = sample.texts()
  texts[file].add(row)
  expect mistakes_from(() => read_earlier(texts)) == ["{file.name}.csv:{mistake}"]
}

test "a part has the same code in both of its files" {
  var texts = sample.texts()
  texts[:opening_stock] = texts[:opening_stock].replace("F0001,B", "F0003,B")
  expect mistakes_from(() => read_earlier(texts))
    == ["opening_stock.csv:3: part 'B' is under F0001 in families.csv"]
}

test "punctuation counts in a part's number" {
  var texts = sample.texts()
  texts[:opening_stock] = texts[:opening_stock].replace("A,2", "A.,2")
  expect mistakes_from(() => read_earlier(texts))
    == ["opening_stock.csv:2: part 'A.' isn't in families.csv"]
}

test "a kit has contents" {
  var texts = sample.texts()
  texts[:kit_contents] = Export.kit_contents.header
  expect mistakes_from(() => read_earlier(texts))
    == ["families.csv:4: kit F0003 isn't in kit_contents.csv"]
}

test "a code is spelled as a run would spell it" {
  cell = each("F2", "F00002", "0002", "FF0002", "F0000", "F-002", "F+002", "F9223372036854775808")
  var texts = sample.texts()
  texts[:retired] = "family\n{cell}"
  expect mistakes_from(() => read_earlier(texts))
    == ["retired.csv:2: '{cell}' isn't a family's code, such as F0001"]
}

test "a count is just digits" {
  cell = each("-1", "+1", "1.5", "x", "170141183460469231731687303715884105728")
  var texts = sample.texts()
  texts[:opening_stock] = texts[:opening_stock].replace("A,2", "A,{cell}")
  expect mistakes_from(() => read_earlier(texts))
    == ["opening_stock.csv:2: '{cell}' isn't a whole number from 0 to {i128.max_value()}"]
}

test "an empty file is refused, and isn't taken for one with no rows" (file: Export) {
  var texts = sample.texts()
  texts[file] = ""
  expect mistakes_from(() => read_earlier(texts))
    == ["{file.name}.csv:1: the columns must be {file.header}, and may include comment"]
}
