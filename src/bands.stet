// Divides each vehicle's model years into bands, within which no row of the book begins or ends.
import ./book { Book, ModelYear, PartId, Span, VehicleId, is_cross_referenced }
import ./fitting
import ./swaps
import ./years

// Each part that fits the band is in one of its groups, with the parts that it swaps with there.
pub data Band { span: Span, groups: List<List<PartId>> }

// What holds for this year holds for the whole band.
pub fn Band.first_year(self) -> ModelYear {
  ModelYear { vehicle: @span.vehicle, year: @span.years.first }
}

pub fn Band.parts(self) -> List<PartId> { @groups.flat_map(group => group) }

// The bands are in order of vehicle, and then of year.
pub fn bands_of(book: Book) -> List<Band> {
  proved require is_cross_referenced(book)
  claim every band in result {
    every group in band.groups { swaps.is_joined(book, group, band.first_year()) }
  }

  restrictions = book.parts
    .flat_map(part => part.substitutes.filter_map(substitute => substitute.only_on))
    .group_by(span => span.vehicle)

  var bands = List<Band>()
  for id: VehicleId, vehicle in book.vehicles {
    var ranges = (vehicle.fits + vehicle.misfits).map(note => note.years)
    if restrictions.get(id) is some(spans) { ranges += spans.map(span => span.years) }
    for piece in years.divide(vehicle.years, ranges) {
      at = ModelYear { vehicle: id, year: piece.first }
      groups = swaps.swap_groups(book, fitting.parts_that_fit(book, at), at)
      bands.push(Band { span: Span { vehicle: id, years: piece }, groups })
    }
  }

  bands
}
