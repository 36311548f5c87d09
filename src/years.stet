// Ranges of model years.

// Four digits, so that "05" is refused rather than read as the year 5.
const first_year = 1000
const last_year = 9999

pub type Year = Int where first_year <= it <= last_year

// Both ends are included.
pub data Years { first: Year, last: Year } where first <= last

pub fn Years.has(self, year: Int) -> Bool { @first <= year <= @last }

pub fn Years.label(self) -> Text {
  if @first == @last { "{@first}" } else { "{@first}-{@last}" }
}

// Divides `whole` wherever one of `ranges` begins or ends, and returns the pieces in order.
pub fn divide(whole: Years, ranges: [Years]) -> List<Years> {
  // The pieces follow each other from the first year to the last, with no gap and no overlap.
  claim result.size > 0
  claim result[0].first == whole.first and result[result.size - 1].last == whole.last
  claim every i in 1..result.size { result[i].first == result[i - 1].last + 1 }
  claim every year: Year {
    whole.has(year) == any piece in result { piece.has(year) }
  }

  // A range covers all of a piece or none of it, so a piece's first year speaks for the rest.
  claim every piece in result {
    every range in ranges { is_all_or_none(range, piece) }
  }

  var pieces = List<Years>(), first = whole.first
  loop {
    invariant every year: Year {
      (whole.first <= year < first) == any piece in pieces { piece.has(year) }
    }

    piece = longest_even_start(Years { first, last: whole.last }, ranges)
    pieces.push(piece)
    if piece.last == whole.last { return pieces }
    first = piece.last + 1
  }
}

pub spec fn is_all_or_none(range: Years, piece: Years) -> Bool {
  (range.first <= piece.first and piece.last <= range.last)
    or range.last < piece.first
    or piece.last < range.first
}

// Returns as much of the start of `whole` as no range begins or ends inside.
fn longest_even_start(whole: Years, ranges: [Years]) -> Years {
  claim result.first == whole.first and result.last <= whole.last
  claim every range in ranges { is_all_or_none(range, result) }

  var piece = whole
  for range in ranges {
    if piece.first < range.first <= piece.last { piece.last = range.first - 1 }
    if piece.first <= range.last < piece.last { piece.last = range.last }
  }

  piece
}

pub spec fn is_covered(ranges: [Years], year: Int) -> Bool {
  any range in ranges { range.first <= year <= range.last }
}

// The years that `ranges` has and `removed` doesn't, in order, with consecutive years joined.
pub fn difference(ranges: [Years], removed: [Years]) -> List<Years> {
  claim every year: Year {
    is_covered(result, year) == (is_covered(ranges, year) and not is_covered(removed, year))
  }

  left_out(left_out(ranges) + removed)
}

// The longest runs of years that no range has, in order.
fn left_out(ranges: [Years]) -> List<Years> {
  claim every year: Year { is_covered(result, year) == not is_covered(ranges, year) }

  ordered = ranges.sorted_by(range => range.first)
  var runs = List<Years>(), next = first_year
  for done, range in ordered {
    invariant next >= first_year and every seen in ordered[..done] { seen.last < next }
    invariant every year: Year {
      is_covered(runs, year) == (year < next and not is_covered(ordered, year))
    }

    if next < range.first { runs.push(Years { first: next, last: range.first - 1 }) }
    next = max(next, range.last + 1)
  }

  if next <= last_year { runs.push(Years { first: next, last: last_year }) }
  runs
}
