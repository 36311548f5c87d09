// The yard's parts book, once its names have been looked up and its numbers checked.
import ./years { Year, Years }

pub type PartId = index of Book.parts
pub type VehicleId = index of Book.vehicles

pub type Count = Int where it >= 0

pub data Book {
  vehicles: List<Vehicle> = [],
  parts: List<Part> = [],
  lookalikes: List<Lookalike> = [],
  replacements: List<Replacement> = [],
  stock: List<Counted> = [],
}

// A row of parts.csv whose number matches earlier ones, apart from case and separators.
pub data Lookalike { part: PartId, first_match: PartId, line: Int }

// A row of the stock sheet: loose pieces of a part, or whole boxes of a kit.
pub data Counted { part: PartId, count: Count }

// A row of replacements.csv, as it was written. It's mutual if it says "same as".
pub data Replacement { part: PartId, other: PartId, is_mutual: Bool, only_on: Span?, line: Int }

// The span has only years in which its vehicle was made.
pub spec fn is_listed_span(book: Book, span: Span) -> Bool {
  book.vehicles.get(Int(span.vehicle)) is some(vehicle)
    and vehicle.years.first <= span.years.first
    and span.years.last <= vehicle.years.last
}

pub spec fn replaces_on_listed_years(book: Book) -> Bool {
  every row in book.replacements {
    if row.only_on is some(span) { is_listed_span(book, span) }
  }
}

pub data Vehicle {
  name: Text,
  years: Years,
  fits: List<FitNote> = [],
  misfits: List<FitNote> = [],  // The "does not fit" rows.
}

pub data FitNote { part: PartId, years: Years }

pub data Part {
  number: Text,
  description: Text,
  has_own_fits: Bool = false,  // Whether any vehicle has a "fits" row for it.
  substitutes: List<Substitute> = [],
  set_aside: List<Substitute> = [],  // Loose parts given for this kit. They never stand in for it.
  contents: Map<PartId, Packed> = Map(),  // Empty for a loose part.
  packed_in: List<PartId> = [],  // The kits that have it among their contents.
  depth: Size = 0,  // 0 for a loose part. A kit is one deeper than the deepest of its contents.
}

pub data Packed { quantity: Count, line: Int }

pub fn Part.is_kit(self) -> Bool { not @contents.is_empty() }

// All that the rows give for this part, whether or not it was set aside.
pub fn Part.all_given(self) -> List<Substitute> { @substitutes + @set_aside }

pub spec fn has_any_fit_row(book: Book, part: PartId) -> Bool {
  any vehicle in book.vehicles {
    any note in vehicle.fits { note.part == part }
  }
}

pub spec fn holds(book: Book, kit: PartId, part: PartId) -> Bool {
  book.parts.get(Int(kit)) is some(listed) and listed.contents.has(part)
}

spec fn has_any_misfit_row(book: Book, part: PartId) -> Bool {
  any vehicle in book.vehicles {
    any note in vehicle.misfits { note.part == part }
  }
}

// Each part's `has_own_fits` and `packed_in` agree with the rows that they're taken from, and no
// fit note or kit names a part that isn't listed.
pub spec fn is_cross_referenced(book: Book) -> Bool {
  every part: PartId {
    if book.parts.get(Int(part)) is some(listed) {
      listed.has_own_fits == has_any_fit_row(book, part)
        and every kit: PartId { listed.packed_in.has(kit) == holds(book, kit, part) }
    } else {
      not has_any_fit_row(book, part)
        and not has_any_misfit_row(book, part)
        and every kit: PartId { not holds(book, kit, part) }
    }
  }
}

// A part that a row of replacements.csv says can stand in for the one that lists it.
pub data Substitute { part: PartId, only_on: Span?, line: Int }

pub spec fn is_listed_kit(book: Book, part: PartId) -> Bool {
  book.parts.get(Int(part)) is some(listed) and listed.contents.size > 0
}

pub spec fn only_kits_replace_kits(book: Book) -> Bool {
  every needed in book.parts {
    every row in needed.substitutes {
      if needed.contents.size > 0 { is_listed_kit(book, row.part) }
    }
  }
}

// Some model years of one vehicle.
pub data Span { vehicle: VehicleId, years: Years }

pub fn Span.overlaps(self, other: Span) -> Bool {
  @vehicle == other.vehicle
    and @years.first <= other.years.last
    and other.years.first <= @years.last
}

// One model year of one vehicle.
pub data ModelYear { vehicle: VehicleId, year: Year }

pub fn Substitute.holds_on(self, at: ModelYear) -> Bool {
  span = @only_on else return true
  span.vehicle == at.vehicle and span.years.has(at.year)
}

// A row of replacements.csv gives `part` for `needed`, even if that's a loose part for a kit.
pub spec fn has_replacement_row(book: Book, part: PartId, needed: PartId, at: ModelYear) -> Bool {
  any row in book.replacements { row.gives(part, needed) and row_covers(row.only_on, at) }
}

spec fn Replacement.gives(self, part: PartId, needed: PartId) -> Bool {
  (@part == part and @other == needed) or (@is_mutual and @part == needed and @other == part)
}

// Whether a single row, which wasn't set aside, says that `part` can stand in for `needed`.
pub spec fn is_chain_step(book: Book, part: PartId, needed: PartId, at: ModelYear) -> Bool {
  listed = book.parts.get(Int(needed)) else return false
  any row in listed.substitutes { row.part == part and row_covers(row.only_on, at) }
}

pub spec fn is_set_aside(book: Book, part: PartId, needed: PartId, at: ModelYear) -> Bool {
  listed = book.parts.get(Int(needed)) else return false
  any row in listed.set_aside { row.part == part and row_covers(row.only_on, at) }
}

// Between them, the parts' two lists say just what the rows do.
pub spec fn keeps_every_row(book: Book) -> Bool {
  opaque
  every part: PartId, needed: PartId, at: ModelYear {
    has_replacement_row(book, part, needed, at)
      == (is_chain_step(book, part, needed, at) or is_set_aside(book, part, needed, at))
  }
}

spec fn row_covers(only_on: Span?, at: ModelYear) -> Bool {
  span = only_on else return true
  span.vehicle == at.vehicle and span.years.first <= at.year <= span.years.last
}

pub fn Book.says_replaces(self, part: PartId, needed: PartId, at: ModelYear) -> Bool {
  claim result == is_chain_step(self, part, needed, at)

  @parts[needed].substitutes.any(substitute => substitute.part == part and substitute.holds_on(at))
}

pub fn Book.is_loose_for_kit(self, part: PartId, needed: PartId) -> Bool {
  @parts[needed].is_kit() and not @parts[part].is_kit()
}

pub fn Book.span_label(self, span: Span) -> Text {
  "{@vehicles[span.vehicle].name} {span.years.label()}"
}

pub fn Book.spans_label(self, spans: [Span]) -> Text {
  spans.map(span => @span_label(span)).join(", ")
}

pub fn Book.part_ids(self) -> List<PartId> {
  List.filled_by(@parts.size, at => PartId.at(@parts, at))
}

pub spec fn Span.covers(self, at: ModelYear) -> Bool {
  @vehicle == at.vehicle and @years.first <= at.year <= @years.last
}

pub spec fn spans_cover(spans: [Span], at: ModelYear) -> Bool {
  any span in spans { span.covers(at) }
}

// Adds a span to a list, joining it to the last one if it follows straight on.
pub fn add_span(edit spans: List<Span>, span: Span) {
  // Joining neither gains a model year nor loses one.
  claim every at: ModelYear {
    spans_cover(spans, at) == (spans_cover(old spans, at) or span.covers(at))
  }

  if spans.last() is some(last)
      and last.vehicle == span.vehicle
      and last.years.last + 1 == span.years.first {
    spans[spans.size - 1].years.last = span.years.last
  } else {
    spans.push(span)
  }
}
