// Lays out the CSV files that the new stock system imports.
import csv
import ./book { Book }
import ./families { Catalog, FamilyId, family_code }

fn table_with(header: [Text]) -> csv.Writer {
  var writer = csv.Writer.for_programs(',', line_ending: :lf)
  writer.write_row(header)
  writer
}

pub fn members(book: Book, catalog: Catalog) -> Text {
  var writer = table_with(["family", "kind", "part", "description"])
  for id: FamilyId, family in catalog.families {
    for member in family.parts {
      part = book.parts[member]
      kind = if part.is_kit() { "kit" } else { "loose" }
      writer.write_row([family_code(id), kind, part.number, part.description])
    }
  }

  writer.take_text()
}

pub fn vehicles(book: Book, catalog: Catalog) -> Text {
  var writer = table_with(["family", "vehicle", "from", "to"])
  for id: FamilyId, family in catalog.families {
    for span in family.vehicles {
      name = book.vehicles[span.vehicle].name
      writer.write_row([family_code(id), name, "{span.years.first}", "{span.years.last}"])
    }
  }

  writer.take_text()
}

pub fn kit_contents(catalog: Catalog) -> Text {
  var writer = table_with(["kit_family", "content_family", "quantity"])
  for id: FamilyId, family in catalog.families {
    for content in family.contents {
      writer.write_row([family_code(id), family_code(content.family), "{content.quantity}"])
    }
  }

  writer.take_text()
}

// One row for each part, so that the file can be checked against the shelves.
pub fn opening_stock(book: Book, catalog: Catalog, on_hand: [i128]) -> Text {
  var writer = table_with(["family", "part", "count"])
  for id: FamilyId, family in catalog.families {
    for part in family.parts {
      writer.write_row([family_code(id), book.parts[part].number, "{on_hand[Int(part)]}"])
    }
  }

  writer.take_text()
}
