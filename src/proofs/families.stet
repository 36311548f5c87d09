// Lemmas that carry what's known of the bands over to the families.
part of families

// A lemma's lists may be of any size, so it has to be told that a band's position fits in a Seat.
// This rules out no book, since no list in a running program has room for more.
spec fn is_real_list(bands: [Band]) -> Bool { bands.size <= 1 << 48 }

proof fn seats_give_vehicles(book: Book, bands: [Band], seats: [Seat], family: Family) {
  require is_real_list(bands), are_bands_of(book, bands)
  require every part in family.parts { are_seats_of(bands, part, seats) }
  require every at: ModelYear {
    spans_cover(family.vehicles, at) == seats_cover(bands, seats, at)
  }

  claim has_supported_vehicles(book, family), swaps_on_all_vehicles(book, family)

  prove every part in family.parts {
    every at: ModelYear {
      if is_listed_year(book, at) and fits(book, part, at) { seats_cover(bands, seats, at) }
    }
  } by {
    fitting_part_is_seated(book, bands, seats, part, at)
  }
}

proof fn a_seat_gives_a_year(bands: [Band], seats: [Seat], family: Family) {
  require every part in family.parts { are_seats_of(bands, part, seats) }
  require every at: ModelYear {
    spans_cover(family.vehicles, at) == seats_cover(bands, seats, at)
  }

  claim if seats.size > 0 { is_alone_if_unfitted(family) }

  if seats.first() is some(seat) and bands.get(seat.band) is some(band) {
    prove spans_cover(family.vehicles, band.first_year())
  }
}

proof fn fitting_part_is_seated(
  book: Book,
  bands: [Band],
  seats: [Seat],
  part: PartId,
  at: ModelYear,
) {
  require is_real_list(bands), are_bands_of(book, bands), are_seats_of(bands, part, seats)
  require is_listed_year(book, at), fits(book, part, at)
  claim seats_cover(bands, seats, at)

  if bands.find_where(band => band.span.covers(at)) is some(band) {
    if bands[band].groups.find_where(group => group.has(part)) is some(group) {
      prove seats.has(Seat { band, group })
    }
  }
}

// A new family has no part of an earlier one, so it changes nothing for a kit of those.
proof fn contents_stay_right(book: Book, families: [Family], added: Family) {
  require every part: PartId {
    times_listed(families, part) + added.parts.count_of(part) <= 1
  }

  claim every kit: PartId {
    every contents: List<Content> {
      if are_contents_of(book, families, kit, contents) {
        are_contents_of(book, families + [added], kit, contents)
      }
    }
  }
}
