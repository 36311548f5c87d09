// Small books for the other tests.
import ./book { Book }
import ./reading
import ./sheets { Sheet }

// The rows of each sheet, without its header.
pub data Sample {
  vehicles: List<Text> = ["Hiace,2005,2015", "Caravan,2001,2012"],
  parts: List<Text> = ["A,", "B,", "C,", "D,"],
  fits: List<Text> = [],
  replacements: List<Text> = [],
  kits: List<Text> = [],
  stock: List<Text> = [],
}

pub fn Sample.texts(self) -> Map<Sheet, Text> {
  Map.of(Sheet.all, sheet => {
    rows = match sheet {
      :vehicles => @vehicles
      :parts => @parts
      :fits => @fits
      :replacements => @replacements
      :kits => @kits
      :stock => @stock
    }

    (sheet, "{sheet.header}\n{rows.join("\n")}")
  })
}

pub fn Sample.book(self) -> Book { reading.read_book(@texts()) }
