// The yard's parts book, once its names have been looked up and its numbers checked.
import ./replacements { Replacement, Substitute }
import ./spans { Span }
import ./years { Years }

pub type PartId = index of Book.parts
pub type VehicleId = index of Book.vehicles

pub type Count = Int where it >= 0

pub data Book {
  vehicles: List<Vehicle> = [],
  parts: List<Part> = [],
  lookalikes: List<Lookalike> = [],
  replacements: List<Replacement> = [],
  stock: List<Counted> = [],
}

pub fn Book.part_ids(self) -> List<PartId> {
  List.filled_by(@parts.size, at => PartId.at(@parts, at))
}

// A row of parts.csv whose number matches earlier ones, apart from case and separators.
pub data Lookalike { part: PartId, first_match: PartId, line: Int }

// A row of the stock sheet: loose pieces of a part, or whole boxes of a kit.
pub data Counted { part: PartId, count: Count }

pub data Vehicle {
  name: Text,
  years: Years,
  fits: List<FitNote> = [],
  misfits: List<FitNote> = [],  // The "does not fit" rows.
}

pub data FitNote { part: PartId, years: Years }

pub data Part {
  number: Text,
  description: Text,
  has_own_fits: Bool = false,  // Whether any vehicle has a "fits" row for it.
  substitutes: List<Substitute> = [],  // What the rows of replacements.csv give for it.
  contents: Map<PartId, Packed> = Map(),  // Empty for a loose part.
  packed_in: List<PartId> = [],  // The kits that have it among their contents.
  depth: Size = 0,  // 0 for a loose part. A kit is one deeper than the deepest of its contents.
}

pub data Packed { quantity: Count, line: Int }

pub fn Part.is_kit(self) -> Bool { not @contents.is_empty() }

pub spec fn is_listed_kit(book: Book, part: PartId) -> Bool {
  book.parts.get(Int(part)) is some(listed) and listed.contents.size > 0
}

pub spec fn has_any_fit_row(book: Book, part: PartId) -> Bool {
  any vehicle in book.vehicles {
    any note in vehicle.fits { note.part == part }
  }
}

pub spec fn holds(book: Book, kit: PartId, part: PartId) -> Bool {
  book.parts.get(Int(kit)) is some(listed) and listed.contents.has(part)
}

spec fn has_any_misfit_row(book: Book, part: PartId) -> Bool {
  any vehicle in book.vehicles {
    any note in vehicle.misfits { note.part == part }
  }
}

// Each part's `has_own_fits` and `packed_in` agree with the rows that they're taken from, and no
// fit note or kit names a part that isn't listed.
pub spec fn is_cross_referenced(book: Book) -> Bool {
  every part: PartId {
    if book.parts.get(Int(part)) is some(listed) {
      listed.has_own_fits == has_any_fit_row(book, part)
        and every kit: PartId { listed.packed_in.has(kit) == holds(book, kit, part) }
    } else {
      not has_any_fit_row(book, part)
        and not has_any_misfit_row(book, part)
        and every kit: PartId { not holds(book, kit, part) }
    }
  }
}

// The span has only years in which its vehicle was made.
pub spec fn is_listed_span(book: Book, span: Span) -> Bool {
  book.vehicles.get(Int(span.vehicle)) is some(vehicle)
    and vehicle.years.first <= span.years.first
    and span.years.last <= vehicle.years.last
}

pub fn Book.span_label(self, span: Span) -> Text {
  "{@vehicles[span.vehicle].name} {span.years.label()}"
}

pub fn Book.spans_label(self, spans: [Span]) -> Text {
  spans.map(span => @span_label(span)).join(", ")
}
