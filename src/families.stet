// Sorts the parts into families, each of which is fully interchangeable.
part proofs/families

import ./bands { Band, are_bands_of, are_groups_of }
import ./book { Book, Part, PartId, is_listed_kit }
import ./meaning { can_all_replace, fits, is_listed_year }
import ./spans { ModelYear, Span, add_span, spans_cover }

pub type FamilyId = index of Catalog.families

pub type Catalog {
  pub readonly families: List<Family> = [],
  family_ids: Map<PartId, FamilyId> = Map(),
}
  claim every part: PartId { times_listed(@families, part) == Int(@family_ids.has(part)) }
  claim every part: PartId {
    every id: FamilyId {
      is_member(@families, id, part) == (@family_ids.get(part) == id)
    }
  }

pub data Family { parts: List<PartId>, vehicles: List<Span>, contents: List<Content> }

// What each kit of a family holds of another family. It's an i128, as it's a sum of quantities.
pub data Content { family: FamilyId, quantity: i128 }

pub spec fn times_listed(families: [Family], part: PartId) -> Int {
  families.sum(family => family.parts.count_of(part))
}

pub spec fn is_member(families: [Family], id: FamilyId, part: PartId) -> Bool {
  families.get(Int(id)) is some(family) and family.parts.has(part)
}

pub fn Catalog.family_of(self, part: PartId) -> FamilyId {
  claim every id: FamilyId { is_member(@families, id, part) == (id == result) }

  @family_ids.get(part) else panic("every part has been given a family")
}

pub fn Catalog.vehicles_for(self, part: PartId) -> [Span] { @families[@family_of(part)].vehicles }

// The position of a band, and of a group in that band.
data Seat { band: Size, group: Size }
type Seats = SideTable<PartId, List<Seat>>

// Parts share a family exactly when these are equal.
data Identity {
  seats: List<Seat>,
  is_kit: Bool,
  contents: List<Content>,

  // A part that fits nothing has no seats, which mustn't make it the equal of others like it.
  unfitted: PartId?,
}

// A family with no vehicles has just one part. The family rule asks nothing of such a family, so
// it would let unrelated parts that fit nothing share one.
pub spec fn is_alone_if_unfitted(family: Family) -> Bool {
  (any at: ModelYear { spans_cover(family.vehicles, at) }) or every a in family.parts {
    every b in family.parts { a == b }
  }
}

pub spec fn is_one_kind(book: Book, parts: [PartId]) -> Bool {
  parts.all(part => is_listed_kit(book, part)) or parts.all(part => not is_listed_kit(book, part))
}

// The family is given just the model years that the records support for each of its parts.
pub spec fn has_supported_vehicles(book: Book, family: Family) -> Bool {
  opaque
  every part in family.parts {
    every at: ModelYear {
      spans_cover(family.vehicles, at) == (is_listed_year(book, at) and fits(book, part, at))
    }
  }
}

pub spec fn swaps_on_all_vehicles(book: Book, family: Family) -> Bool {
  opaque
  every at: ModelYear {
    if spans_cover(family.vehicles, at) { can_all_replace(book, family.parts, family.parts, at) }
  }
}

pub spec fn lists_each_part_once(book: Book, families: [Family]) -> Bool {
  every part: PartId {
    times_listed(families, part) == Int(Int(part) < book.parts.size)
  }
}

// How many pieces of these parts the kit's own rows put in it.
spec fn pieces_among(kit: Part, parts: [PartId]) -> Int {
  kit.contents.entry_list()
    .sum(entry => if parts.has(entry.key) { entry.value.quantity } else { 0 })
}

spec fn quantity_of(contents: [Content], id: FamilyId) -> Int {
  contents.sum(content => if content.family == id { content.quantity } else { 0 })
}

// All that the kit holds is in a family, and `contents` says just how much it holds of each.
spec fn are_contents_of(book: Book, families: [Family], kit: PartId, contents: [Content]) -> Bool {
  opaque
  listed = book.parts.get(Int(kit)) else return false
  (every part, _ in listed.contents { times_listed(families, part) > 0 }) and every id: FamilyId {
    quantity_of(contents, id)
      == if families.get(Int(id)) is some(family) { pieces_among(listed, family.parts) } else { 0 }
  }
}

// Every member of a family holds just what the family is said to, which for a loose part is
// nothing.
pub spec fn lists_true_contents(book: Book, families: [Family]) -> Bool {
  every family in families {
    every part in family.parts { are_contents_of(book, families, part, family.contents) }
  }
}

// Loose families come first, in the order of parts.csv, and each kit comes after its contents.
pub fn catalog_of(book: Book, bands: [Band]) -> Catalog {
  proved require are_bands_of(book, bands)
  claim lists_each_part_once(book, result.families)
  claim lists_true_contents(book, result.families)
  claim every family in result.families { family.parts.size > 0 }
  claim every family in result.families { has_supported_vehicles(book, family) }
  claim every family in result.families { swaps_on_all_vehicles(book, family) }
  claim every family in result.families { is_alone_if_unfitted(family) }
  claim every family in result.families { is_one_kind(book, family.parts) }

  seats = seats_by_part(book, bands)
  levels = parts_by_depth(book)
  var catalog = Catalog {}
  for depth, level in levels {
    invariant every part: PartId {
      times_listed(catalog.families, part) + times_among(levels[depth..], part)
        == Int(Int(part) < book.parts.size)
    }

    alike = catalog.group_by_identity(book, level, seats)
    for identity, parts in alike {
      invariant every part: PartId {
        times_listed(catalog.families, part)
            + _rest.entry_list().sum(entry => entry.value.count_of(part))
            + times_among(levels[depth + 1..], part)
          == Int(Int(part) < book.parts.size)
      }

      invariant every key, members in alike {
        every part in members { are_contents_of(book, catalog.families, part, key.contents) }
      }

      invariant lists_true_contents(book, catalog.families)
      invariant every family in catalog.families { family.parts.size > 0 }
      invariant every family in catalog.families { has_supported_vehicles(book, family) }
      invariant every family in catalog.families { swaps_on_all_vehicles(book, family) }
      invariant every family in catalog.families { is_alone_if_unfitted(family) }
      invariant every family in catalog.families { is_one_kind(book, family.parts) }

      prove every part in parts { is_identity_of(identity, book, seats, part) }
      vehicles = vehicles_of(identity.seats, bands)
      family = Family { parts, vehicles, contents: identity.contents }
      proof seats_give_vehicles(book, bands, identity.seats, family)
      proof a_seat_gives_a_year(bands, identity.seats, family)
      prove every part: PartId {
        _rest.entry_list().sum(entry => entry.value.count_of(part)) >= 0
      }

      proof contents_stay_right(book, catalog.families, family)
      catalog.add(family)
    }
  }

  catalog
}

spec fn times_among(lists: [List<PartId>], part: PartId) -> Int {
  claim result >= 0

  lists.sum(parts => parts.count_of(part))
}

// The loose parts, then the kits of those, and so on.
fn parts_by_depth(book: Book) -> List<List<PartId>> {
  claim every part: PartId {
    times_among(result, part) == Int(Int(part) < book.parts.size)
  }

  var levels = List<List<PartId>>()
  for id: PartId, listed in book.parts {
    while levels.size <= listed.depth { levels.push([]) }
    levels[listed.depth].push(id)
  }

  levels
}

fn Catalog.add(edit self, take family: Family) {
  proved require every part: PartId {
    times_listed(@families, part) + family.parts.count_of(part) <= 1
  }

  claim @families == old @families + [old family]

  @families.push(family)
  id = FamilyId.at(@families, @families.size - 1)
  for done, member in @families[id].parts {
    invariant every part: PartId {
      if @families[id].parts[..done].has(part) {
        @family_ids.get(part) == id
      } else {
        @family_ids.get(part) == (old @family_ids).get(part)
      }
    }

    @family_ids[member] = id
  }
}

spec fn is_identity_of(identity: Identity, book: Book, seats: Seats, part: PartId) -> Bool {
  Int(part) < seats.items.size
    and identity.seats == seats[part]
    and identity.is_kit == is_listed_kit(book, part)
    and (identity.seats.size > 0 or identity.unfitted == part)
}

fn Catalog.group_by_identity(
  self,
  book: Book,
  parts: [PartId],
  seats: Seats,
) -> Map<Identity, List<PartId>> {
  claim every identity, members in result {
    every part in members { is_identity_of(identity, book, seats, part) }
  }

  claim every identity, members in result {
    every part in members { are_contents_of(book, @families, part, identity.contents) }
  }

  claim every _, members in result { members.size > 0 }
  claim every part: PartId {
    result.entry_list().sum(entry => entry.value.count_of(part)) == parts.count_of(part)
  }

  var alike = Map<Identity, List<PartId>>()
  for part in parts {
    identity = Identity {
      seats: seats[part],
      is_kit: book.parts[part].is_kit(),
      contents: @contents_of(book, part),
      unfitted: if seats[part].is_empty() { part } else { none },
    }

    alike.get_or_insert(identity, []).push(part)
  }

  alike
}

// Contents are compared by family, so a kit of copies can equal a kit of originals.
fn Catalog.contents_of(self, book: Book, kit: PartId) -> List<Content> {
  claim are_contents_of(book, @families, kit, result)

  listed = book.parts[kit]
  var quantities = Map<FamilyId, i128>()
  for part, packed in listed.contents {
    invariant every inner, _ in listed.contents { _rest.has(inner) or @family_ids.has(inner) }
    invariant every id: FamilyId {
      counted = quantities.entry_list().sum(entry => if entry.key == id { entry.value } else { 0 })
      if @families.get(Int(id)) is some(family) {
        counted + _rest.entry_list()
            .sum(entry => if family.parts.has(entry.key) { entry.value.quantity } else { 0 })
          == pieces_among(listed, family.parts)
      } else {
        counted == 0
      }
    }

    quantities.get_or_insert(@family_of(part), 0) += packed.quantity
  }

  quantities
    .map((family, quantity) => Content { family, quantity })
    .sorted_by(content => Int(content.family))
}

spec fn is_seated(bands: [Band], part: PartId, band: Int, group: Int) -> Bool {
  0 <= band < bands.size
    and 0 <= group < bands[band].groups.size
    and bands[band].groups[group].has(part)
}

spec fn are_seats_of(bands: [Band], part: PartId, seats: [Seat]) -> Bool {
  every seat: Seat {
    seats.has(seat) == is_seated(bands, part, seat.band, seat.group)
  }
}

fn seats_by_part(book: Book, bands: [Band]) -> Seats {
  claim every part: PartId {
    if Int(part) < result.items.size { are_seats_of(bands, part, result[part]) }
  }

  var seats = SideTable<PartId, List<Seat>>.filled(book.parts, [])
  for band_at, band in bands {
    for group_at, group in band.groups {
      for at, part in group {
        invariant holds_seats_before(bands, seats, band_at, group_at, group[..at])

        seats[part].push(Seat { band: band_at, group: group_at })
      }
    }
  }

  seats
}

// Whether `seats` has all those before this band and group, and this group's for `done`.
spec fn holds_seats_before(
  bands: [Band],
  seats: Seats,
  band: Int,
  group: Int,
  done: [PartId],
) -> Bool {
  every part: PartId {
    every seat: Seat {
      is_earlier = seat.band < band or (seat.band == band and seat.group < group)
      is_current = seat.band == band and seat.group == group
      if Int(part) < seats.items.size {
        seats[part].has(seat)
          == ((is_earlier and is_seated(bands, part, seat.band, seat.group))
            or (is_current and done.has(part)))
      }
    }
  }
}

spec fn seats_cover(bands: [Band], seats: [Seat], at: ModelYear) -> Bool {
  any seat in seats { bands.get(seat.band) is some(band) and band.span.covers(at) }
}

fn vehicles_of(seats: [Seat], bands: [Band]) -> List<Span> {
  claim every at: ModelYear { spans_cover(result, at) == seats_cover(bands, seats, at) }

  var spans = List<Span>()
  for seat in seats { add_span(edit spans, bands[seat.band].span) }
  spans
}
