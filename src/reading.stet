// Turns the text of the sheets into a Book, or refuses it with a list of its mistakes.
import unicode
import ./book { Book, Counted, FitNote, Packed, PartId, Vehicle, VehicleId, is_cross_referenced }
import ./cells { model_years_in, parse_count, years_in }
import ./clashes
import ./nesting
import ./part_numbers { PartNumbers }
import ./replacements { Replacement, replaces_on_listed_years, substitutes_match_rows }
import ./sheets { Mistake, Refusal, Row, Sheet }
import ./spans { Span }

// The book so far, with what's needed to look its vehicles and parts up by name.
type Draft {
  book: Book = Book {},
  vehicle_ids: Map<Text, VehicleId> = Map(),
  numbers: PartNumbers = PartNumbers.new(),
}
  claim @numbers.are_those_of(@book)
  claim is_cross_referenced(@book)
  claim substitutes_match_rows(@book)
  claim replaces_on_listed_years(@book)

pub fn read_book(texts: Map<Sheet, Text>) -> Book {
  claim if succeeds {
    is_cross_referenced(result)
      and substitutes_match_rows(result)
      and clashes.has_no_clashes(result)
  }

  var draft = Draft {}

  // The names come first, since one mistake there would be echoed by every row that uses the name.
  draft.add_sheets([:vehicles, :parts], texts)
  draft.add_sheets([:fits, :kits, :replacements, :stock], texts)
  nesting.measure_kit_depths(edit draft.book)
  clashes.refuse_clashes(draft.book)
  draft.book
}

fn Draft.add_sheets(edit self, chosen: [Sheet], texts: Map<Sheet, Text>) {
  var mistakes = List<Text>()
  for sheet in chosen {
    text = texts.get(sheet) else panic("the caller loads every sheet")
    mistakes += sheets.each_row(sheet.layout(), text, row => @add_row(sheet, row))
  }

  if not mistakes.is_empty() { fail Refusal { mistakes } }
}

fn Draft.add_row(edit self, sheet: Sheet, row: Row) {
  match sheet {
    :vehicles => @add_vehicle(row)
    :parts => @add_part(row)
    :fits => @add_fit_note(row)
    :replacements => @add_replacement(row)
    :kits => @add_kit_content(row)
    :stock => @add_stock(row)
  }
}

fn Draft.add_vehicle(edit self, row: Row) {
  name = row.filled_cell("vehicle")
  key = unicode.name_key(name)
  if @vehicle_ids.has(key) { fail Mistake { message: "vehicle '{name}' is listed twice" } }
  years = years_in(row)
  @book.vehicles.push(Vehicle { name, years })
  @vehicle_ids[key] = VehicleId.at(@book.vehicles, @book.vehicles.size - 1)
}

fn Draft.add_part(edit self, row: Row) { @numbers.add_part(edit @book, row) }

fn Draft.add_fit_note(edit self, row: Row) {
  part = @part_in(row, "part")
  span = @span_in(row)
  note = FitNote { part, years: span.years }
  match row.cell("fit").lower_ascii() {
    "fits" => {
      @book.vehicles[span.vehicle].fits.push(note)
      @book.parts[part].has_own_fits = true
    }
    "does not fit" => @book.vehicles[span.vehicle].misfits.push(note)
    else => fail Mistake { message: "the fit must be 'fits' or 'does not fit'" }
  }
}

fn Draft.add_replacement(edit self, row: Row) {
  part = @part_in(row, "part")
  other = @part_in(row, "other")
  if part == other { fail Mistake { message: "a part can't replace itself" } }
  is_mutual = match row.cell("relation").lower_ascii() {
    "replaces" => false
    "same as" => true
    else => fail Mistake { message: "the relation must be 'replaces' or 'same as'" }
  }

  is_restricted = ["vehicle", "from", "to"].any(column => not row.cell(column).is_empty())
  only_on: Span? = if is_restricted { @span_in(row) } else { none }
  replacement = Replacement { part, other, is_mutual, only_on, line: row.line }
  replacements.add_replacement(edit @book, replacement)
}

fn Draft.add_kit_content(edit self, row: Row) {
  kit = @part_in(row, "kit")
  part = @part_in(row, "part")
  quantity = parse_count(row.filled_cell("quantity"))
  if quantity == 0 { fail Mistake { message: "the quantity must be at least 1" } }
  if @book.parts[kit].contents.get(part) is some(earlier) {
    fail Mistake { message: "line {earlier.line} already puts this part in this kit" }
  }

  @book.parts[kit].contents[part] = Packed { quantity, line: row.line }
  @book.parts[part].packed_in.push(kit)
}

fn Draft.add_stock(edit self, row: Row) {
  part = @part_in(row, "part")
  @book.stock.push(Counted { part, count: parse_count(row.filled_cell("count")) })
}

fn Draft.part_in(self, row: Row, column: Str) -> PartId { @numbers.part_in(@book, row, column) }

fn Draft.span_in(self, row: Row) -> Span {
  name = row.filled_cell("vehicle")
  id = @vehicle_ids.get(unicode.name_key(name))
    else fail Mistake { message: "vehicle '{name}' isn't in vehicles.csv" }
  Span { vehicle: id, years: model_years_in(row, @book.vehicles[id]) }
}
