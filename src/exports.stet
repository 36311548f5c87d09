// Lays out the CSV files that the new stock system imports.
import csv
import ./book { Book }
import ./codes { Code, Codes, code_label, in_code_order }
import ./families { Catalog }

fn table_with(header: [Text]) -> csv.Writer {
  var writer = csv.Writer.for_programs(',', line_ending: :lf)
  writer.write_row(header)
  writer
}

pub fn members(book: Book, catalog: Catalog, codes: Codes) -> Text {
  var writer = table_with(["family", "kind", "part", "description"])
  for id in in_code_order(catalog, codes) {
    for member in catalog.families[id].parts {
      part = book.parts[member]
      kind = if part.is_kit() { "kit" } else { "loose" }
      writer.write_row([code_label(codes[id]), kind, part.number, part.description])
    }
  }

  writer.take_text()
}

pub fn vehicles(book: Book, catalog: Catalog, codes: Codes) -> Text {
  var writer = table_with(["family", "vehicle", "from", "to"])
  for id in in_code_order(catalog, codes) {
    for span in catalog.families[id].vehicles {
      name = book.vehicles[span.vehicle].name
      writer.write_row([code_label(codes[id]), name, "{span.years.first}", "{span.years.last}"])
    }
  }

  writer.take_text()
}

pub fn kit_contents(catalog: Catalog, codes: Codes) -> Text {
  var writer = table_with(["kit_family", "content_family", "quantity"])
  for id in in_code_order(catalog, codes) {
    for content in catalog.families[id].contents.sorted_by(content => codes[content.family]) {
      held = code_label(codes[content.family])
      writer.write_row([code_label(codes[id]), held, "{content.quantity}"])
    }
  }

  writer.take_text()
}

// One row for each part, so that the file can be checked against the shelves.
pub fn opening_stock(book: Book, catalog: Catalog, codes: Codes, on_hand: [i128]) -> Text {
  var writer = table_with(["family", "part", "count"])
  for id in in_code_order(catalog, codes) {
    for part in catalog.families[id].parts {
      writer.write_row([code_label(codes[id]), book.parts[part].number, "{on_hand[Int(part)]}"])
    }
  }

  writer.take_text()
}

pub fn retired(codes: Set<Code>) -> Text {
  var writer = table_with(["family"])
  for code in codes.keys().sorted() { writer.write_row([code_label(code)]) }
  writer.take_text()
}
