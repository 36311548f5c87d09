// Divides each vehicle's model years into bands, within which no row of the book begins or ends.
import ./book { Book, ModelYear, PartId, Span, VehicleId, is_cross_referenced }
import ./fitting
import ./meaning { can_all_replace, fits }
import ./swaps
import ./years

// Each part that fits the band is in one of its groups, with the parts that it swaps with there.
pub data Band { span: Span, groups: List<List<PartId>> }

// What holds for this year holds for the whole band.
pub fn Band.first_year(self) -> ModelYear {
  ModelYear { vehicle: @span.vehicle, year: @span.years.first }
}

pub fn Band.parts(self) -> List<PartId> { @groups.flat_map(group => group) }

// The groups have just the parts that fit, and each part can replace every other in its group.
pub spec fn are_groups_of(book: Book, groups: [List<PartId>], at: ModelYear) -> Bool {
  (every group in groups { can_all_replace(book, group, group, at) }) and every part: PartId {
    fits(book, part, at) == any group in groups { group.has(part) }
  }
}

// The bands are in order of vehicle, and then of year.
pub fn bands_of(book: Book) -> List<Band> {
  proved require is_cross_referenced(book)
  claim every band in result {
    every group in band.groups { swaps.is_joined(book, group, band.first_year()) }
  }

  claim every band in result { are_groups_of(book, band.groups, band.first_year()) }

  restrictions = book.parts
    .flat_map(part => part.substitutes.filter_map(substitute => substitute.only_on))
    .group_by(span => span.vehicle)

  var bands = List<Band>()
  for id: VehicleId, vehicle in book.vehicles {
    var ranges = (vehicle.fits + vehicle.misfits).map(note => note.years)
    if restrictions.get(id) is some(spans) { ranges += spans.map(span => span.years) }
    for piece in years.divide(vehicle.years, ranges) {
      groups = groups_on(book, ModelYear { vehicle: id, year: piece.first })
      bands.push(Band { span: Span { vehicle: id, years: piece }, groups })
    }
  }

  bands
}

fn groups_on(book: Book, at: ModelYear) -> List<List<PartId>> {
  proved require is_cross_referenced(book)
  claim every group in result { swaps.is_joined(book, group, at) }
  claim are_groups_of(book, result, at)

  groups = swaps.swap_groups(book, fitting.parts_that_fit(book, at), at)
  prove every group in groups { can_all_replace(book, group, group, at) } by {
    swaps.joined_parts_swap(book, group, at)
  }

  groups
}
