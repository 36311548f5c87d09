// The rows of replacements.csv, and which of them a chain may follow.
//
// Every row is kept as it was written, and one kind isn't taken at its word: a loose part never
// stands in for a kit. A row that says so is no step in a chain, and is queried. But where it's one
// way it mustn't be turned around either, so there it still counts in the check for loops.
import ./book { Book, PartId, is_listed_kit, is_listed_span }
import ./spans { ModelYear, Span }

// It's mutual if it says "same as".
pub data Replacement { part: PartId, other: PartId, is_mutual: Bool, only_on: Span?, line: Int }

// An entry in `Part.substitutes`, the index that finds a row from the part that's needed. A mutual
// row has one under each of its parts.
pub data Substitute { part: PartId, only_on: Span?, line: Int }

// A row gives `part` for `needed`, whether or not a chain may follow it.
pub spec fn has_replacement_row(book: Book, part: PartId, needed: PartId, at: ModelYear) -> Bool {
  any row in book.replacements { row.gives(part, needed) and row_covers(row.only_on, at) }
}

// A chain may go from `needed` to `part` by a single row.
pub spec fn is_chain_step(book: Book, part: PartId, needed: PartId, at: ModelYear) -> Bool {
  has_replacement_row(book, part, needed, at)
    and (is_listed_kit(book, part) or not is_listed_kit(book, needed))
}

// A row says that `newer` replaces `older`, and none says the reverse.
pub spec fn is_one_way(book: Book, newer: PartId, older: PartId, at: ModelYear) -> Bool {
  has_replacement_row(book, newer, older, at) and not has_replacement_row(book, older, newer, at)
}

// The check for loops goes by this row. Where a kit and a loose part swap both ways, only the kit
// for the loose part counts, so a kit may be the same as both an old part and its replacement.
pub spec fn counts_in_loops(book: Book, part: PartId, needed: PartId, at: ModelYear) -> Bool {
  is_chain_step(book, part, needed, at) or is_one_way(book, part, needed, at)
}

spec fn Replacement.gives(self, part: PartId, needed: PartId) -> Bool {
  (@part == part and @other == needed) or (@is_mutual and @part == needed and @other == part)
}

spec fn row_covers(only_on: Span?, at: ModelYear) -> Bool {
  span = only_on else return true
  span.covers(at)
}

pub spec fn replaces_on_listed_years(book: Book) -> Bool {
  every row in book.replacements {
    if row.only_on is some(span) { is_listed_span(book, span) }
  }
}

spec fn has_substitute(book: Book, part: PartId, needed: PartId, at: ModelYear) -> Bool {
  listed = book.parts.get(Int(needed)) else return false
  any entry in listed.substitutes { entry.part == part and row_covers(entry.only_on, at) }
}

// The index says just what the rows do.
pub spec fn substitutes_match_rows(book: Book) -> Bool {
  opaque
  every part: PartId, needed: PartId, at: ModelYear {
    has_substitute(book, part, needed, at) == has_replacement_row(book, part, needed, at)
  }
}

pub fn add_replacement(edit book: Book, row: Replacement) {
  (only_on, line) = (row.only_on, row.line)
  book.replacements.push(row)
  book.parts[row.other].substitutes.push(Substitute { part: row.part, only_on, line })
  if row.is_mutual {
    book.parts[row.part].substitutes.push(Substitute { part: row.other, only_on, line })
  }
}

pub fn is_loose_for_kit(book: Book, part: PartId, needed: PartId) -> Bool {
  book.parts[needed].is_kit() and not book.parts[part].is_kit()
}

pub fn Substitute.holds_on(self, at: ModelYear) -> Bool {
  span = @only_on else return true
  span.vehicle == at.vehicle and span.years.has(at.year)
}

// Whether a chain follows this entry, which is one of those under `needed`.
pub fn Substitute.is_followed(self, book: Book, needed: PartId, at: ModelYear) -> Bool {
  @holds_on(at) and not is_loose_for_kit(book, @part, needed)
}

pub fn replaces_directly(book: Book, part: PartId, needed: PartId, at: ModelYear) -> Bool {
  proved require substitutes_match_rows(book)
  claim result == is_chain_step(book, part, needed, at)

  substitutes = book.parts[needed].substitutes
  substitutes.any(entry => entry.part == part and entry.is_followed(book, needed, at))
}
