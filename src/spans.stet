// The model years of the book's vehicles, one at a time and in runs.
import ./book { VehicleId }
import ./years { Year, Years }

// One model year of one vehicle.
pub data ModelYear { vehicle: VehicleId, year: Year }

// Some model years of one vehicle.
pub data Span { vehicle: VehicleId, years: Years }

pub fn Span.overlaps(self, other: Span) -> Bool {
  @vehicle == other.vehicle
    and @years.first <= other.years.last
    and other.years.first <= @years.last
}

pub spec fn Span.covers(self, at: ModelYear) -> Bool {
  @vehicle == at.vehicle and @years.first <= at.year <= @years.last
}

pub spec fn spans_cover(spans: [Span], at: ModelYear) -> Bool {
  any span in spans { span.covers(at) }
}

// Adds a span to a list, joining it to the last one if it follows straight on.
pub fn add_span(edit spans: List<Span>, span: Span) {
  // Joining neither gains a model year nor loses one.
  claim every at: ModelYear {
    spans_cover(spans, at) == (spans_cover(old spans, at) or span.covers(at))
  }

  if spans.last() is some(last)
      and last.vehicle == span.vehicle
      and last.years.last + 1 == span.years.first {
    spans[spans.size - 1].years.last = span.years.last
  } else {
    spans.push(span)
  }
}
