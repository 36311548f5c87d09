// Divides each vehicle's model years into bands, within which no row of the book begins or ends.
import ./book { Book, PartId, VehicleId, is_cross_referenced }
import ./fitting
import ./meaning { can_all_replace, fits, have_same_rows, is_listed_year }
import ./replacements { substitutes_match_rows }
import ./spans { ModelYear, Span }
import ./swaps
import ./years { Years }

// Each part that fits the band is in one of its groups, with the parts that it swaps with there.
pub data Band { span: Span, groups: List<List<PartId>> }

// What holds for this year holds for the whole band.
pub fn Band.first_year(self) -> ModelYear {
  ModelYear { vehicle: @span.vehicle, year: @span.years.first }
}

pub fn Band.parts(self) -> List<PartId> {
  claim every group in @groups {
    every part in group { result.has(part) }
  }

  @groups.flat_map(group => group)
}

// The groups have just the parts that fit, and each part can replace every other in its group.
pub spec fn are_groups_of(book: Book, groups: [List<PartId>], at: ModelYear) -> Bool {
  (every group in groups { can_all_replace(book, group, group, at) }) and every part: PartId {
    fits(book, part, at) == any group in groups { group.has(part) }
  }
}

// The band's groups are right for each of its years, and the same rows cover them all.
pub spec fn holds_throughout(book: Book, band: Band) -> Bool {
  opaque
  every at: ModelYear {
    if band.span.covers(at) {
      are_groups_of(book, band.groups, at) and have_same_rows(book, band.first_year(), at)
    }
  }
}

// Every model year of every vehicle is in a band, and no other year is.
pub spec fn are_bands_of(book: Book, bands: [Band]) -> Bool {
  (every band in bands { holds_throughout(book, band) }) and every at: ModelYear {
    is_listed_year(book, at) == any band in bands { band.span.covers(at) }
  }
}

// The bands are in order of vehicle, and then of year.
pub fn bands_of(book: Book) -> List<Band> {
  proved require is_cross_referenced(book), substitutes_match_rows(book)
  claim are_bands_of(book, result)
  claim every band in result {
    every group in band.groups { swaps.is_joined(book, group, band.first_year()) }
  }

  restrictions = restrictions_by_vehicle(book)
  var bands = List<Band>()
  for id: VehicleId, vehicle in book.vehicles {
    invariant every band in bands { holds_throughout(book, band) }
    invariant every at: ModelYear {
      (any band in bands { band.span.covers(at) })
        == (Int(at.vehicle) < Int(id) and is_listed_year(book, at))
    }

    var ranges = (vehicle.fits + vehicle.misfits).map(note => note.years)
    if restrictions.get(id) is some(spans) { ranges += spans.map(span => span.years) }
    prove has_every_range(book, id, ranges)
    pieces = years.divide(vehicle.years, ranges)
    for done, piece in pieces {
      invariant every at: ModelYear {
        (any band in bands { band.span.covers(at) })
          == ((Int(at.vehicle) < Int(id) and is_listed_year(book, at))
            or (at.vehicle == id and any earlier in pieces[..done] { earlier.has(at.year) }))
      }

      groups = groups_on(book, ModelYear { vehicle: id, year: piece.first })
      band = Band { span: Span { vehicle: id, years: piece }, groups }
      proof first_year_speaks_for_all(book, band, ranges)
      bands.push(band)
    }
  }

  bands
}

fn restrictions_by_vehicle(book: Book) -> Map<VehicleId, List<Span>> {
  claim every row in book.replacements {
    if row.only_on is some(span) { result.get(span.vehicle) is some(spans) and spans.has(span) }
  }

  book.replacements.filter_map(row => row.only_on).group_by(span => span.vehicle)
}

// Whether `ranges` has the years of every row that names this vehicle.
spec fn has_every_range(book: Book, id: VehicleId, ranges: [Years]) -> Bool {
  vehicle = book.vehicles.get(Int(id)) else return false
  (every note in vehicle.fits { ranges.has(note.years) })
    and (every note in vehicle.misfits { ranges.has(note.years) })
    and every row in book.replacements {
      if row.only_on is some(span) and span.vehicle == id { ranges.has(span.years) }
    }
}

proof fn first_year_speaks_for_all(book: Book, band: Band, ranges: [Years]) {
  require are_groups_of(book, band.groups, band.first_year())
  require has_every_range(book, band.span.vehicle, ranges)
  require every range in ranges { years.is_all_or_none(range, band.span.years) }
  claim holds_throughout(book, band)

  prove every at: ModelYear {
    if band.span.covers(at) { are_groups_of(book, band.groups, at) }
  } by {
    meaning.same_rows_mean_the_same(book, band.first_year(), at)
  }
}

fn groups_on(book: Book, at: ModelYear) -> List<List<PartId>> {
  proved require is_cross_referenced(book), substitutes_match_rows(book)
  claim every group in result { swaps.is_joined(book, group, at) }
  claim are_groups_of(book, result, at)

  groups = swaps.swap_groups(book, fitting.parts_that_fit(book, at), at)
  prove every group in groups { can_all_replace(book, group, group, at) } by {
    swaps.joined_parts_swap(book, group, at)
  }

  groups
}
