// Finds the part in parts.csv that a number names, however it was typed.
import unicode
import ./book { Book, Lookalike, Part, PartId }
import ./sheets { Mistake, Row }

// Every kind of space is a plain one by the time that a cell is read.
const separators = ascii_set("-./ ")

// The book's parts, by the `unicode.name_key` of their numbers and by their `bare_key`.
pub type PartNumbers { by_name_key: Map<Text, PartId>, by_bare_key: Map<Text, List<PartId>> }

pub fn PartNumbers.new() -> PartNumbers { PartNumbers { by_name_key: Map(), by_bare_key: Map() } }

// Two numbers have the same bare key if they differ only in case and separators.
fn bare_key(number: Str) -> Text { unicode.name_key(number.split_in(separators).join("")) }

spec fn has_name_key(book: Book, part: PartId, key: Str) -> Bool {
  book.parts.get(Int(part)) is some(listed) and unicode.name_key(listed.number) == key
}

spec fn has_bare_key(book: Book, part: PartId, key: Str) -> Bool {
  book.parts.get(Int(part)) is some(listed) and bare_key(listed.number) == key
}

spec fn is_only_match(book: Book, part: PartId, key: Str) -> Bool {
  has_bare_key(book, part, key)
    and every other: PartId { other == part or not has_bare_key(book, other, key) }
}

spec fn is_indexed_by_name(book: Book, index: Map<Text, PartId>) -> Bool {
  every key: Text, part: PartId { (index.get(key) == part) == has_name_key(book, part, key) }
}

spec fn is_indexed_by_bare_key(book: Book, index: Map<Text, List<PartId>>) -> Bool {
  every key: Text, part: PartId {
    (index.get(key) is some(parts) and parts.has(part)) == has_bare_key(book, part, key)
  }
}

// Both indexes have just the book's parts, and a key with several entries really does match more
// than one part.
pub spec fn PartNumbers.are_those_of(self, book: Book) -> Bool {
  (every _, part in @by_name_key { Int(part) < book.parts.size })
    and is_indexed_by_name(book, @by_name_key)
    and is_indexed_by_bare_key(book, @by_bare_key)
    and every _, parts in @by_bare_key { parts.size < 2 or parts[0] != parts[1] }
}

// Lists the part in this row of parts.csv, and notes it if it looks like an earlier one.
pub fn PartNumbers.add_part(edit self, edit book: Book, row: Row) {
  number = row.filled_cell("part")
  key = unicode.name_key(number)
  if @by_name_key.has(key) { fail Mistake { message: "part '{number}' is listed twice" } }
  book.parts.push(Part { number, description: row.cell("description") })
  id = PartId.at(book.parts, book.parts.size - 1)
  @by_name_key[key] = id
  edit matches = @by_bare_key.get_or_insert(bare_key(number), [])
  if matches.first() is some(first_match) {
    book.lookalikes.push(Lookalike { part: id, first_match, line: row.line })
  }

  matches.push(id)
}

// Punctuation only counts where it's all that tells two listed parts apart, as in AB-12 and AB1-2.
pub fn PartNumbers.part_in(self, book: Book, row: Row, column: Str) -> PartId {
  proved require @are_those_of(book)
  spec name = unicode.name_key(row.cell(column))
  spec bare = bare_key(row.cell(column))
  spec is_filled = not row.cell(column).is_empty()

  // A number is never taken for a part that differs in more than case and separators, and a part is
  // never guessed from among several.
  claim if succeeds {
    has_name_key(book, result, name) or is_only_match(book, result, bare)
  }

  // A number with either kind of match is never refused, and parts.csv's own punctuation wins.
  claim every part: PartId {
    if is_filled and has_name_key(book, part, name) { succeeds and result == part }
  }

  claim every part: PartId {
    if is_filled and is_only_match(book, part, bare) { succeeds }
  }

  number = row.filled_cell(column)
  if @by_name_key.get(unicode.name_key(number)) is some(part) { return part }

  candidates = @by_bare_key.get(bare_key(number))
    else fail Mistake { message: "part '{number}' isn't in parts.csv" }
  if candidates.size == 1 { return candidates[0] }

  // Two of the candidates are enough to show that no part is the only match.
  prove if candidates.size > 1 {
    has_bare_key(book, candidates[0], bare) and has_bare_key(book, candidates[1], bare)
  }

  choices = candidates.map(part => "{book.parts[part].number}").join(" or ")
  fail Mistake { message: "part '{number}' could be {choices}, so type it as parts.csv does" }
}
