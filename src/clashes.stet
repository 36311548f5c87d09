// Finds "same as" rows that would cancel a "replaces" row about the same two parts. Only the yard
// knows which of the two is wrong, so the book is refused.
part proofs/clashes

import ./book { Book, PartId, VehicleId, is_listed_span }
import ./meaning { is_listed_year }
import ./replacements { Replacement, replaces_on_listed_years }
import ./sheets { Refusal, Sheet }
import ./spans { ModelYear, Span }

// Unlike `replacements.row_covers`, this gives a row with no vehicle just the years in
// vehicles.csv. Rows are compared here, and a year that no vehicle has mustn't make one of them
// wider.
spec fn covers_listed_year(book: Book, only_on: Span?, at: ModelYear) -> Bool {
  if only_on is some(span) { span.covers(at) } else { is_listed_year(book, at) }
}

spec fn share_a_year(book: Book, a: Span?, b: Span?) -> Bool {
  any at: ModelYear {
    covers_listed_year(book, a, at) and covers_listed_year(book, b, at)
  }
}

spec fn has_year_outside(book: Book, a: Span?, b: Span?) -> Bool {
  any at: ModelYear {
    covers_listed_year(book, a, at) and not covers_listed_year(book, b, at)
  }
}

// The two share a model year, and `same` isn't a narrower exception to `one_way`.
spec fn cancels(book: Book, same: Span?, one_way: Span?) -> Bool {
  opaque
  is_exception = has_year_outside(book, one_way, same) and not has_year_outside(book, same, one_way)
  share_a_year(book, same, one_way) and not is_exception
}

spec fn are_about_same_parts(a: Replacement, b: Replacement) -> Bool {
  (a.part == b.part and a.other == b.other) or (a.part == b.other and a.other == b.part)
}

spec fn cancels_a_row(book: Book, same: Replacement) -> Bool {
  same.is_mutual and any row in book.replacements {
    not row.is_mutual
      and are_about_same_parts(same, row)
      and cancels(book, same.only_on, row.only_on)
  }
}

pub spec fn has_no_clashes(book: Book) -> Bool {
  every row in book.replacements { not cancels_a_row(book, row) }
}

pub fn refuse_clashes(book: Book) {
  proved require replaces_on_listed_years(book)
  claim succeeds == has_no_clashes(book)

  by_parts = book.replacements.filter(row => not row.is_mutual).group_by(row => parts_of(row))
  var mistakes = List<Text>()
  for done, same in book.replacements {
    invariant mistakes.is_empty()
      == every row in book.replacements[..done] { not cancels_a_row(book, row) }

    if not same.is_mutual { continue }
    rows = by_parts.get(parts_of(same)) else continue
    if rows.first_where(row => clash(book, same.only_on, row.only_on)) is some(row) {
      mistakes.push(describe_clash(book, same, row))
    }
  }

  if not mistakes.is_empty() { fail Refusal { mistakes } }
}

// The row's two parts, whichever it names first.
fn parts_of(row: Replacement) -> (PartId, PartId) {
  if Int(row.part) < Int(row.other) { (row.part, row.other) } else { (row.other, row.part) }
}

fn clash(book: Book, same: Span?, one_way: Span?) -> Bool {
  proved require if same is some(span) { is_listed_span(book, span) }
  proved require if one_way is some(span) { is_listed_span(book, span) }
  claim result == cancels(book, same, one_way)

  proof try_ends(book, same, one_way, same)
  proof try_ends(book, same, one_way, one_way)
  match (same, one_way) {
    (none, _) => not book.vehicles.is_empty()
    (some(span), none) => book.vehicles.size == 1 and span.years == book.vehicles[0].years
    (some(span), some(whole)) => span.overlaps(whole) and not is_narrower(span, whole)
  }
}

fn is_narrower(span: Span, whole: Span) -> Bool {
  span != whole and whole.years.has(span.years.first) and whole.years.has(span.years.last)
}

fn describe_clash(book: Book, same: Replacement, one_way: Replacement) -> Text {
  (newer, older) = (book.parts[one_way.part].number, book.parts[one_way.other].number)
  Sheet.replacements.remark(
    same.line,
    "this 'same as' row clashes with line {one_way.line}, where {newer} replaces {older} one way. "
      + "An exception to that row must cover only some of its model years, and no others",
  )
}
