// Finds where one family can stand in for another, which the stock system has no way to say.
part proofs/substitutions

import graph
import ./bands { Band, are_bands_of, are_groups_of, holds_throughout }
import ./book { Book, PartId }
import ./families { Catalog, Family, FamilyId, is_member }
import ./meaning { can_all_replace, can_replace, fits, is_listed_year }
import ./replacements { is_chain_step, substitutes_match_rows }
import ./spans { ModelYear, Span, add_span, spans_cover }

// The vehicles on which a substitute will do.
pub data Substitution { one_way: List<Span> = [], either_way: List<Span> = [] }

// For each family that's needed, the families that can stand in for it.
pub type Substitutions = SideTable<FamilyId, Map<FamilyId, Substitution>>

// That one family will do for another on one model year.
pub data Offer { source: FamilyId, needed: FamilyId, at: ModelYear }

pub spec fn is_listed_as(found: Substitutions, offer: Offer, is_either_way: Bool) -> Bool {
  sources = found.items.get(Int(offer.needed)) else return false
  listed = sources.get(offer.source) else return false
  spans_cover(if is_either_way { listed.either_way } else { listed.one_way }, offer.at)
}

pub spec fn is_listed(found: Substitutions, offer: Offer) -> Bool {
  is_listed_as(found, offer, true) or is_listed_as(found, offer, false)
}

// Some part of the one family can replace some part of the other.
pub spec fn has_chain(
  book: Book,
  families: [Family],
  source: FamilyId,
  needed: FamilyId,
  at: ModelYear,
) -> Bool {
  opaque
  any part: PartId {
    is_member(families, source, part) and any other: PartId {
      is_member(families, needed, other) and can_replace(book, part, other, at)
    }
  }
}

spec fn is_supported(book: Book, families: [Family], offer: Offer) -> Bool {
  offer.source != offer.needed and has_chain(book, families, offer.source, offer.needed, offer.at)
}

pub spec fn lists_just_the_supported(book: Book, families: [Family], found: Substitutions) -> Bool {
  every offer: Offer {
    is_listed(found, offer)
      == (is_listed_year(book, offer.at) and is_supported(book, families, offer))
  }
}

pub spec fn either_way_is_true(book: Book, families: [Family], found: Substitutions) -> Bool {
  every offer: Offer {
    if is_listed_as(found, offer, true) {
      has_chain(book, families, offer.needed, offer.source, offer.at)
    }
  }
}

pub fn substitutions_in(book: Book, bands: [Band], catalog: Catalog) -> Substitutions {
  proved require are_bands_of(book, bands), substitutes_match_rows(book)
  claim lists_just_the_supported(book, catalog.families, result)
  claim either_way_is_true(book, catalog.families, result)

  var found = SideTable<FamilyId, Map<FamilyId, Substitution>>.filled(catalog.families, Map())
  for done, band in bands {
    invariant every offer: Offer {
      is_listed(found, offer)
        == (is_supported(book, catalog.families, offer)
          and any earlier in bands[..done] { earlier.span.covers(offer.at) })
    }

    add_band(edit found, book, band, catalog)
  }

  found
}

fn add_band(edit found: Substitutions, book: Book, band: Band, catalog: Catalog) {
  proved require substitutes_match_rows(book), holds_throughout(book, band)
  proved require either_way_is_true(book, catalog.families, found)
  claim either_way_is_true(book, catalog.families, found)
  claim every offer: Offer {
    is_listed(found, offer)
      == (is_listed(old found, offer)
        or (band.span.covers(offer.at) and is_supported(book, catalog.families, offer)))
  }

  families = band.groups.map(group => families_of(catalog, group))
  stand_ins = stand_ins_by_group(book, band)
  proof groups_give_offers(book, band, catalog.families, families, stand_ins)
  for group, needed in families {
    invariant either_way_is_true(book, catalog.families, found)
    invariant every offer: Offer {
      is_listed(found, offer)
        == (is_listed(old found, offer)
          or (is_on(offer, band.span) and any earlier in 0..group {
            joins(offer, families, stand_ins[earlier], families[earlier])
          }))
    }

    spec before = found
    for done, reached in stand_ins[group] {
      invariant every offer: Offer {
        is_listed(found, offer)
          == (is_listed(before, offer)
            or (is_on(offer, band.span)
              and joins(offer, families, stand_ins[group][..done], needed)))
      }

      // Loops were refused, so no chain leads back from another group.
      add_offers(edit found, families[reached], needed, band.span, is_either_way: reached == group)
    }
  }
}

spec fn are_families_of(families: [Family], parts: [PartId], ids: Set<FamilyId>) -> Bool {
  every id: FamilyId {
    ids.has(id) == any part in parts { is_member(families, id, part) }
  }
}

fn families_of(catalog: Catalog, parts: [PartId]) -> Set<FamilyId> {
  claim are_families_of(catalog.families, parts, result)

  Set.of(parts.map(part => catalog.family_of(part)))
}

spec fn is_on(offer: Offer, span: Span) -> Bool {
  offer.source != offer.needed and span.covers(offer.at)
}

fn add_offers(
  edit found: Substitutions,
  sources: Set<FamilyId>,
  needs: Set<FamilyId>,
  span: Span,
  is_either_way: Bool,
) {
  claim every offer: Offer {
    is_listed_as(found, offer, not is_either_way)
      == is_listed_as(old found, offer, not is_either_way)
  }

  claim every offer: Offer {
    is_listed_as(found, offer, is_either_way)
      == (is_listed_as(old found, offer, is_either_way)
        or (is_on(offer, span) and sources.has(offer.source) and needs.has(offer.needed)))
  }

  for needed in needs {
    invariant every offer: Offer {
      is_listed_as(found, offer, is_either_way)
        == (is_listed_as(old found, offer, is_either_way)
          or (is_on(offer, span)
            and sources.has(offer.source)
            and needs.has(offer.needed)
            and not _rest.has(offer.needed)))
    }

    spec before = found
    for source in sources {
      invariant every offer: Offer {
        is_listed_as(found, offer, is_either_way)
          == (is_listed_as(before, offer, is_either_way)
            or (is_on(offer, span)
              and sources.has(offer.source)
              and offer.needed == needed
              and not _rest.has(offer.source)))
      }

      if source != needed { add_offer(edit found, source, needed, span, is_either_way) }
    }
  }
}

fn add_offer(
  edit found: Substitutions,
  source: FamilyId,
  needed: FamilyId,
  span: Span,
  is_either_way: Bool,
) {
  claim every offer: Offer {
    every way: Bool {
      is_listed_as(found, offer, way)
        == (is_listed_as(old found, offer, way)
          or (way == is_either_way
            and offer.source == source
            and offer.needed == needed
            and span.covers(offer.at)))
    }
  }

  edit listed = found[needed].get_or_insert(source, Substitution {})
  edit spans = if is_either_way { listed.either_way } else { listed.one_way }
  add_span(edit spans, span)
}

// Whether `chosen` has the position of a group with this part.
spec fn is_in_any(groups: [List<PartId>], chosen: [Int], part: PartId) -> Bool {
  any position in chosen { groups.get(position) is some(group) and group.has(part) }
}

// The chosen groups have just the parts that can replace those in `needed`.
spec fn are_stand_ins(
  book: Book,
  groups: [List<PartId>],
  chosen: [Int],
  needed: [PartId],
  at: ModelYear,
) -> Bool {
  every other in needed {
    every part: PartId {
      is_in_any(groups, chosen, part) == can_replace(book, part, other, at)
    }
  }
}

// For each of the band's groups, the groups that can stand in for it, including itself.
fn stand_ins_by_group(book: Book, band: Band) -> List<List<Int>> {
  proved require substitutes_match_rows(book), are_groups_of(book, band.groups, band.first_year())
  claim result.size == band.groups.size
  claim every at, group in band.groups {
    are_stand_ins(book, band.groups, result[at], group, band.first_year())
  }

  replaced_by = replacing_groups(book, band)
  var stand_ins = List<List<Int>>()
  for group in 0..band.groups.size {
    invariant stand_ins.size == group
    invariant every at in 0..group {
      are_stand_ins(book, band.groups, stand_ins[at], band.groups[at], band.first_year())
    }

    reached = graph.reachable([group], from => replaced_by[from]).keys()
    proof search_finds_stand_ins(book, band.groups, band.first_year(), replaced_by, group, reached)
    stand_ins.push(reached)
  }

  stand_ins
}

// Each chosen group has a part that a row gives for one in `needed`, and no such part is left out.
spec fn are_replacing(
  book: Book,
  groups: [List<PartId>],
  chosen: [Int],
  needed: [PartId],
  at: ModelYear,
) -> Bool {
  (every position in chosen {
    groups.get(position) is some(group) and any part in group {
      any other in needed { is_chain_step(book, part, other, at) }
    }
  })
    and every other in needed {
      every group in groups {
        every part in group {
          if is_chain_step(book, part, other, at) { is_in_any(groups, chosen, part) }
        }
      }
    }
}

// For each of the band's groups, the groups with a part that directly replaces one of its own.
fn replacing_groups(book: Book, band: Band) -> List<List<Int>> {
  proved require substitutes_match_rows(book)
  claim result.size == band.groups.size
  claim every at, group in band.groups {
    are_replacing(book, band.groups, result[at], group, band.first_year())
  }

  var group_of = Map<PartId, Int>()
  for at, group in band.groups {
    for part in group { group_of[part] = at }
  }

  prove every part, at in group_of { band.groups.get(at) is some(group) and group.has(part) }
  prove every group in band.groups {
    every part in group { group_of.has(part) }
  }

  band.groups.map(group => groups_replacing(book, group, group_of, band.first_year()))
}

spec fn has_replacement(
  book: Book,
  group_of: Map<PartId, Int>,
  group: Int,
  needed: [PartId],
  at: ModelYear,
) -> Bool {
  any part: PartId {
    group_of.get(part) == group and any other in needed { is_chain_step(book, part, other, at) }
  }
}

fn groups_replacing(
  book: Book,
  needed: [PartId],
  group_of: Map<PartId, Int>,
  at: ModelYear,
) -> List<Int> {
  proved require substitutes_match_rows(book)
  claim every position in result { has_replacement(book, group_of, position, needed, at) }
  claim every other in needed {
    every part, group in group_of {
      if is_chain_step(book, part, other, at) { result.has(group) }
    }
  }

  var replacing = Set<Int>()
  for done, part in needed {
    invariant every other in needed[..done] {
      every newer, group in group_of {
        if is_chain_step(book, newer, other, at) { replacing.has(group) }
      }
    }

    substitutes = book.parts[part].substitutes
    spec before = replacing
    for rows_done, substitute in substitutes {
      invariant every group in before { replacing.has(group) }
      invariant every row in substitutes[..rows_done] {
        if row.holds_on(at)
            and is_chain_step(book, row.part, part, at)
            and group_of.get(row.part) is some(group) {
          replacing.has(group)
        }
      }

      invariant every position in replacing {
        has_replacement(book, group_of, position, needed, at)
      }

      if substitute.is_followed(book, part, at) and group_of.get(substitute.part) is some(other) {
        replacing.add(other)
      }
    }
  }

  replacing.keys()
}
