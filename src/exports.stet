// Lays out the CSV files that the new stock system imports, and that `--since` reads back.
import csv
import ./book { Book }
import ./codes { Code, Codes, code_label, in_code_order }
import ./families { Catalog }
import ./sheets { Layout }

// The one place that names these files and their columns. Each row below is written in its header's
// order. earlier.stet reads the files back by their columns' names, including those that an older
// build wrote, so `--since` refuses such results if a header is changed.
pub table Export  | header: Str {
  families        | "family,kind,part,description"
  family_vehicles | "family,vehicle,from,to"
  kit_contents    | "kit_family,content_family,quantity"
  opening_stock   | "family,part,count"
  retired         | "family"
}

pub fn Export.file_name(self) -> Text { "{@name}.csv" }

pub fn Export.layout(self) -> Layout { Layout { file_name: @file_name(), header: @header } }

fn Export.writer(self) -> csv.Writer {
  var writer = csv.Writer.for_programs(',', line_ending: :lf)
  writer.write_row(@header.split(',').map(column => "{column}"))
  writer
}

// The four files that every run writes, by name.
pub fn files(book: Book, catalog: Catalog, codes: Codes, on_hand: [i128]) -> Map<Text, Text> {
  var texts = Map<Text, Text>()
  texts[Export.families.file_name()] = members(book, catalog, codes)
  texts[Export.family_vehicles.file_name()] = vehicles(book, catalog, codes)
  texts[Export.kit_contents.file_name()] = kit_contents(catalog, codes)
  texts[Export.opening_stock.file_name()] = opening_stock(book, catalog, codes, on_hand)
  texts
}

fn members(book: Book, catalog: Catalog, codes: Codes) -> Text {
  var writer = Export.families.writer()
  for id in in_code_order(catalog, codes) {
    for member in catalog.families[id].parts {
      part = book.parts[member]
      kind = if part.is_kit() { "kit" } else { "loose" }
      writer.write_row([code_label(codes[id]), kind, part.number, part.description])
    }
  }

  writer.take_text()
}

fn vehicles(book: Book, catalog: Catalog, codes: Codes) -> Text {
  var writer = Export.family_vehicles.writer()
  for id in in_code_order(catalog, codes) {
    for span in catalog.families[id].vehicles {
      name = book.vehicles[span.vehicle].name
      writer.write_row([code_label(codes[id]), name, "{span.years.first}", "{span.years.last}"])
    }
  }

  writer.take_text()
}

fn kit_contents(catalog: Catalog, codes: Codes) -> Text {
  var writer = Export.kit_contents.writer()
  for id in in_code_order(catalog, codes) {
    for content in catalog.families[id].contents.sorted_by(content => codes[content.family]) {
      held = code_label(codes[content.family])
      writer.write_row([code_label(codes[id]), held, "{content.quantity}"])
    }
  }

  writer.take_text()
}

// One row for each part, so that the file can be checked against the shelves.
fn opening_stock(book: Book, catalog: Catalog, codes: Codes, on_hand: [i128]) -> Text {
  var writer = Export.opening_stock.writer()
  for id in in_code_order(catalog, codes) {
    for part in catalog.families[id].parts {
      writer.write_row([code_label(codes[id]), book.parts[part].number, "{on_hand[Int(part)]}"])
    }
  }

  writer.take_text()
}

pub fn retired(codes: Set<Code>) -> Text {
  var writer = Export.retired.writer()
  for code in codes.keys().sorted() { writer.write_row([code_label(code)]) }
  writer.take_text()
}
