// Shows the prover which model years settle whether two rows clash.
part of clashes

// Only the first and last years of `ends` are needed. With no vehicle, two vehicles' will do.
proof fn try_ends(book: Book, a: Span?, b: Span?, ends: Span?) {
  claim if ends is some(span) {
    are_witnesses(book, a, b, span)
  } else {
    (book.vehicles.size < 1 or are_witnesses(book, a, b, whole_span(book, 0)))
      and (book.vehicles.size < 2 or are_witnesses(book, a, b, whole_span(book, 1)))
  }
}

spec fn whole_span(book: Book, position: Int) -> Span {
  require 0 <= position < min(book.vehicles.size, 2)

  Span { vehicle: VehicleId.at(book.vehicles, position), years: book.vehicles[position].years }
}

spec fn are_witnesses(book: Book, a: Span?, b: Span?, span: Span) -> Bool {
  is_witness(book, a, b, ModelYear { vehicle: span.vehicle, year: span.years.first })
    and is_witness(book, a, b, ModelYear { vehicle: span.vehicle, year: span.years.last })
}

spec fn is_witness(book: Book, a: Span?, b: Span?, at: ModelYear) -> Bool {
  match (covers_listed_year(book, a, at), covers_listed_year(book, b, at)) {
    (true, true) => share_a_year(book, a, b)
    (true, false) => has_year_outside(book, a, b)
    (false, true) => has_year_outside(book, b, a)
    (false, false) => true
  }
}
