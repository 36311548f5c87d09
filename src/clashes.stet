// Finds "same as" rows that would cancel a "replaces" row about the same two parts. Only the yard
// knows which of the two is wrong, so the book is refused.
import ./book { Book, PartId, Replacement, Span }
import ./sheets { Refusal, Sheet }

pub fn refuse_clashes(book: Book) {
  by_parts = book.replacements.filter(row => not row.is_mutual).group_by(row => parts_of(row))
  var mistakes = List<Text>()
  for same in book.replacements {
    if not same.is_mutual { continue }
    rows = by_parts.get(parts_of(same)) else continue
    if rows.first_where(row => clash(book, same.only_on, row.only_on)) is some(row) {
      mistakes.push(describe_clash(book, same, row))
    }
  }

  if not mistakes.is_empty() { fail Refusal { mistakes } }
}

// The row's two parts, whichever it names first.
fn parts_of(row: Replacement) -> (PartId, PartId) {
  if Int(row.part) < Int(row.other) { (row.part, row.other) } else { (row.other, row.part) }
}

// Whether the two share a model year, though `same` isn't a narrower exception to `one_way`.
fn clash(book: Book, same: Span?, one_way: Span?) -> Bool {
  match (same, one_way) {
    (none, _) => not book.vehicles.is_empty()
    (some(span), none) => book.vehicles.size == 1 and span.years == book.vehicles[0].years
    (some(span), some(whole)) => span.overlaps(whole) and not is_narrower(span, whole)
  }
}

fn is_narrower(span: Span, whole: Span) -> Bool {
  span != whole and whole.years.has(span.years.first) and whole.years.has(span.years.last)
}

fn describe_clash(book: Book, same: Replacement, one_way: Replacement) -> Text {
  (newer, older) = (book.parts[one_way.part].number, book.parts[one_way.other].number)
  Sheet.replacements.remark(
    same.line,
    "this 'same as' row clashes with line {one_way.line}, where {newer} replaces {older} one way. "
      + "An exception to that row must cover only some of its model years, and no others",
  )
}
