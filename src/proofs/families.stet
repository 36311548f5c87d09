// Lemmas that carry what's known of the bands over to the families.
part of families

proof fn seats_give_vehicles(book: Book, bands: [Band], seats: [Seat], family: Family) {
  require bands.size <= 1 << 48, are_bands_of(book, bands)
  require every part in family.parts { are_seats_of(bands, part, seats) }
  require every at: ModelYear {
    spans_cover(family.vehicles, at) == seats_cover(bands, seats, at)
  }

  claim has_supported_vehicles(book, family), swaps_on_all_vehicles(book, family)

  prove every at: ModelYear {
    every seat in seats {
      if bands.get(seat.band) is some(band) and band.span.covers(at) {
        is_listed_year(book, at)
          and can_all_replace(book, family.parts, family.parts, at)
          and every part in family.parts { fits(book, part, at) }
      }
    }
  } by {
    prove are_groups_of(book, bands[seat.band].groups, at)
    prove every part in family.parts { is_seated(bands, part, seat.band, seat.group) }
  }

  prove every part in family.parts {
    every at: ModelYear {
      if is_listed_year(book, at) and fits(book, part, at) { seats_cover(bands, seats, at) }
    }
  } by {
    fitting_part_is_seated(book, bands, seats, part, at)
  }
}

proof fn fitting_part_is_seated(
  book: Book,
  bands: [Band],
  seats: [Seat],
  part: PartId,
  at: ModelYear,
) {
  require bands.size <= 1 << 48, are_bands_of(book, bands), are_seats_of(bands, part, seats)
  require is_listed_year(book, at), fits(book, part, at)
  claim seats_cover(bands, seats, at)

  if bands.find_where(band => band.span.covers(at)) is some(band) {
    prove are_groups_of(book, bands[band].groups, at)
    if bands[band].groups.find_where(group => group.has(part)) is some(group) {
      prove seats.has(Seat { band, group })
    }
  }
}

// A new family has no part of an earlier one, so it changes nothing for a kit of those.
proof fn contents_stay_right(book: Book, families: [Family], added: Family) {
  require every part: PartId {
    times_listed(families, part) + added.parts.count_of(part) <= 1
  }

  claim every kit: PartId {
    every contents: List<Content> {
      if are_contents_of(book, families, kit, contents) {
        are_contents_of(book, families + [added], kit, contents)
      }
    }
  } by {
    kit_stays_right(book, families, added, kit, contents)
  }
}

proof fn kit_stays_right(
  book: Book,
  families: [Family],
  added: Family,
  kit: PartId,
  contents: [Content],
) {
  require every part: PartId {
    times_listed(families, part) + added.parts.count_of(part) <= 1
  }

  require are_contents_of(book, families, kit, contents)
  claim are_contents_of(book, families + [added], kit, contents)

  if book.parts.get(Int(kit)) is some(listed) {
    prove every part, _ in listed.contents { not added.parts.has(part) }
    prove pieces_among(listed, added.parts) == 0
  }
}
