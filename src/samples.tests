// Small books, and earlier results, for the other tests.
import ./book { Book }
import ./exports { Export }
import ./reading
import ./sheets { Sheet }

// The rows of each sheet, without its header.
pub data Sample {
  vehicles: List<Text> = ["Hiace,2005,2015", "Caravan,2001,2012"],
  parts: List<Text> = ["A,", "B,", "C,", "D,"],
  fits: List<Text> = [],
  replacements: List<Text> = [],
  kits: List<Text> = [],
  stock: List<Text> = [],
}

pub fn Sample.texts(self) -> Map<Sheet, Text> {
  Map.of(Sheet.all, sheet => {
    rows = match sheet {
      :vehicles => @vehicles
      :parts => @parts
      :fits => @fits
      :replacements => @replacements
      :kits => @kits
      :stock => @stock
    }

    (sheet, "{sheet.header}\n{rows.join("\n")}")
  })
}

pub fn Sample.book(self) -> Book { reading.read_book(@texts()) }

// The rows of each file of an earlier run's results, without its header.
pub data EarlierSample {
  families: List<Text> = [],
  family_vehicles: List<Text> = [],
  kit_contents: List<Text> = [],
  opening_stock: List<Text> = [],
  retired: List<Text> = [],
}

// Each part is given as a code and a number, and has no stock and no vehicles.
pub fn EarlierSample.of_loose(parts: [Text], retired: [Text] = []) -> EarlierSample {
  EarlierSample {
    families: parts.map(row => "{row.replace(",", ",loose,")},"),
    opening_stock: parts.map(row => "{row},0"),
    retired: copy retired,
  }
}

pub fn EarlierSample.texts(self) -> Map<Export, Text> {
  Map.of(Export.all, file => {
    rows = match file {
      :families => @families
      :family_vehicles => @family_vehicles
      :kit_contents => @kit_contents
      :opening_stock => @opening_stock
      :retired => @retired
    }

    (file, "{file.header}\n{rows.map(row => "{row}\n").join("")}")
  })
}
