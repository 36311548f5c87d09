// Turns the text of the sheets into a Book, or refuses it with a list of its mistakes.
import unicode
import ./book {
  Book, Counted, FitNote, Lookalike, Packed, Part, PartId, Span, Vehicle, VehicleId,
  is_cross_referenced,
}
import ./cells { model_years_in, parse_count, years_in }
import ./clashes
import ./nesting
import ./replacements { Replacement, replaces_on_listed_years, substitutes_match_rows }
import ./sheets { Mistake, Refusal, Row, Sheet }

// Every kind of space is a plain one by the time that a cell is read.
const separators = ascii_set("-./ ")

// The book so far, with its vehicles and parts by the keys of their names.
type Draft {
  book: Book = Book {},
  vehicle_ids: Map<Text, VehicleId> = Map(),
  part_ids: Map<Text, PartId> = Map(),
  parts_by_bare_key: Map<Text, List<PartId>> = Map(),
}
  claim every _, part in @part_ids { Int(part) < @book.parts.size }
  claim is_indexed_by_name(@book, @part_ids)
  claim is_indexed_by_bare_key(@book, @parts_by_bare_key)
  claim is_cross_referenced(@book)
  claim substitutes_match_rows(@book)
  claim replaces_on_listed_years(@book)

  // A key with several entries really does match more than one part.
  claim every _, parts in @parts_by_bare_key { parts.size < 2 or parts[0] != parts[1] }

pub fn read_book(texts: Map<Sheet, Text>) -> Book {
  claim if succeeds {
    is_cross_referenced(result)
      and substitutes_match_rows(result)
      and clashes.has_no_clashes(result)
  }

  var draft = Draft {}

  // The names come first, since one mistake there would be echoed by every row that uses the name.
  draft.add_sheets([:vehicles, :parts], texts)
  draft.add_sheets([:fits, :kits, :replacements, :stock], texts)
  nesting.measure_kit_depths(edit draft.book)
  clashes.refuse_clashes(draft.book)
  draft.book
}

fn Draft.add_sheets(edit self, chosen: [Sheet], texts: Map<Sheet, Text>) {
  var mistakes = List<Text>()
  for sheet in chosen {
    text = texts.get(sheet) else panic("the caller loads every sheet")
    mistakes += sheets.each_row(sheet.layout(), text, row => @add_row(sheet, row))
  }

  if not mistakes.is_empty() { fail Refusal { mistakes } }
}

fn Draft.add_row(edit self, sheet: Sheet, row: Row) {
  match sheet {
    :vehicles => @add_vehicle(row)
    :parts => @add_part(row)
    :fits => @add_fit_note(row)
    :replacements => @add_replacement(row)
    :kits => @add_kit_content(row)
    :stock => @add_stock(row)
  }
}

fn Draft.add_vehicle(edit self, row: Row) {
  name = row.filled_cell("vehicle")
  key = unicode.name_key(name)
  if @vehicle_ids.has(key) { fail Mistake { message: "vehicle '{name}' is listed twice" } }
  years = years_in(row)
  @book.vehicles.push(Vehicle { name, years })
  @vehicle_ids[key] = VehicleId.at(@book.vehicles, @book.vehicles.size - 1)
}

fn Draft.add_part(edit self, row: Row) {
  number = row.filled_cell("part")
  key = unicode.name_key(number)
  if @part_ids.has(key) { fail Mistake { message: "part '{number}' is listed twice" } }
  @book.parts.push(Part { number, description: row.cell("description") })
  id = PartId.at(@book.parts, @book.parts.size - 1)
  @part_ids[key] = id
  edit matches = @parts_by_bare_key.get_or_insert(bare_key(number), [])
  if matches.first() is some(first_match) {
    @book.lookalikes.push(Lookalike { part: id, first_match, line: row.line })
  }

  matches.push(id)
}

fn Draft.add_fit_note(edit self, row: Row) {
  part = @part_in(row, "part")
  span = @span_in(row)
  note = FitNote { part, years: span.years }
  match row.cell("fit").lower_ascii() {
    "fits" => {
      @book.vehicles[span.vehicle].fits.push(note)
      @book.parts[part].has_own_fits = true
    }
    "does not fit" => @book.vehicles[span.vehicle].misfits.push(note)
    else => fail Mistake { message: "the fit must be 'fits' or 'does not fit'" }
  }
}

fn Draft.add_replacement(edit self, row: Row) {
  part = @part_in(row, "part")
  other = @part_in(row, "other")
  if part == other { fail Mistake { message: "a part can't replace itself" } }
  is_mutual = match row.cell("relation").lower_ascii() {
    "replaces" => false
    "same as" => true
    else => fail Mistake { message: "the relation must be 'replaces' or 'same as'" }
  }

  is_restricted = ["vehicle", "from", "to"].any(column => not row.cell(column).is_empty())
  only_on: Span? = if is_restricted { @span_in(row) } else { none }
  replacement = Replacement { part, other, is_mutual, only_on, line: row.line }
  replacements.add_replacement(edit @book, replacement)
}

fn Draft.add_kit_content(edit self, row: Row) {
  kit = @part_in(row, "kit")
  part = @part_in(row, "part")
  quantity = parse_count(row.filled_cell("quantity"))
  if quantity == 0 { fail Mistake { message: "the quantity must be at least 1" } }
  if @book.parts[kit].contents.get(part) is some(earlier) {
    fail Mistake { message: "line {earlier.line} already puts this part in this kit" }
  }

  @book.parts[kit].contents[part] = Packed { quantity, line: row.line }
  @book.parts[part].packed_in.push(kit)
}

fn Draft.add_stock(edit self, row: Row) {
  part = @part_in(row, "part")
  @book.stock.push(Counted { part, count: parse_count(row.filled_cell("count")) })
}

// Two numbers have the same bare key if they differ only in case and separators.
fn bare_key(number: Str) -> Text { unicode.name_key(number.split_in(separators).join("")) }

spec fn has_name_key(read: Book, part: PartId, key: Str) -> Bool {
  read.parts.get(Int(part)) is some(listed) and unicode.name_key(listed.number) == key
}

spec fn has_bare_key(read: Book, part: PartId, key: Str) -> Bool {
  read.parts.get(Int(part)) is some(listed) and bare_key(listed.number) == key
}

spec fn is_only_match(read: Book, part: PartId, key: Str) -> Bool {
  has_bare_key(read, part, key)
    and every other: PartId { other == part or not has_bare_key(read, other, key) }
}

spec fn is_indexed_by_name(read: Book, index: Map<Text, PartId>) -> Bool {
  every key: Text, part: PartId { (index.get(key) == part) == has_name_key(read, part, key) }
}

spec fn is_indexed_by_bare_key(read: Book, index: Map<Text, List<PartId>>) -> Bool {
  every key: Text, part: PartId {
    (index.get(key) is some(parts) and parts.has(part)) == has_bare_key(read, part, key)
  }
}

// Punctuation only counts where it's all that tells two listed parts apart, as in AB-12 and AB1-2.
fn Draft.part_in(self, row: Row, column: Str) -> PartId {
  spec name = unicode.name_key(row.cell(column))
  spec bare = bare_key(row.cell(column))
  spec is_filled = not row.cell(column).is_empty()

  // A number is never taken for a part that differs in more than case and separators, and a part is
  // never guessed from among several.
  claim if succeeds {
    has_name_key(@book, result, name) or is_only_match(@book, result, bare)
  }

  // A number with either kind of match is never refused, and parts.csv's own punctuation wins.
  claim every part: PartId {
    if is_filled and has_name_key(@book, part, name) { succeeds and result == part }
  }

  claim every part: PartId {
    if is_filled and is_only_match(@book, part, bare) { succeeds }
  }

  number = row.filled_cell(column)
  if @part_ids.get(unicode.name_key(number)) is some(part) { return part }

  candidates = @parts_by_bare_key.get(bare_key(number))
    else fail Mistake { message: "part '{number}' isn't in parts.csv" }
  if candidates.size == 1 { return candidates[0] }

  // Two of the candidates are enough to show that no part is the only match.
  prove if candidates.size > 1 {
    has_bare_key(@book, candidates[0], bare) and has_bare_key(@book, candidates[1], bare)
  }

  choices = candidates.map(part => "{@book.parts[part].number}").join(" or ")
  fail Mistake { message: "part '{number}' could be {choices}, so type it as parts.csv does" }
}

fn Draft.span_in(self, row: Row) -> Span {
  name = row.filled_cell("vehicle")
  id = @vehicle_ids.get(unicode.name_key(name))
    else fail Mistake { message: "vehicle '{name}' isn't in vehicles.csv" }
  Span { vehicle: id, years: model_years_in(row, @book.vehicles[id]) }
}
