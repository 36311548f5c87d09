// Finds where one family can stand in for another, which the stock system has no way to say.
part proofs/substitutions

import graph
import ./bands { Band, are_bands_of, are_groups_of, holds_throughout }
import ./book { Book, ModelYear, PartId, Span, is_recorded, spans_cover }
import ./families { Catalog, Family, FamilyId, is_member }
import ./meaning { can_all_replace, can_replace, fits, is_listed_year }

// The vehicles on which a substitute will do.
pub data Substitution { one_way: List<Span> = [], either_way: List<Span> = [] }

// For each family that's needed, the families that can stand in for it.
pub type Substitutions = SideTable<FamilyId, Map<FamilyId, Substitution>>

pub fn substitutions_in(book: Book, bands: [Band], catalog: Catalog) -> Substitutions {
  proved require are_bands_of(book, bands)

  var found = SideTable<FamilyId, Map<FamilyId, Substitution>>.filled(catalog.families, Map())
  for band in bands {
    families = band.groups.map(group => Set.of(group.map(part => catalog.family_of(part))))
    stand_ins = stand_ins_by_group(book, band)
    for group, needed_families in families {
      for reached in stand_ins[group] {
        for needed in needed_families {
          for substitute in families[reached] {
            if substitute == needed { continue }

            // Loops were refused, so no chain leads back from another group.
            edit substitution = found[needed].get_or_insert(substitute, Substitution {})
            substitution.add(band.span, is_either_way: reached == group)
          }
        }
      }
    }
  }

  found
}

fn Substitution.add(edit self, span: Span, is_either_way: Bool) {
  edit spans = if is_either_way { @either_way } else { @one_way }
  book.add_span(edit spans, span)
}

// Whether `chosen` has the position of a group with this part.
spec fn is_in_any(groups: [List<PartId>], chosen: [Int], part: PartId) -> Bool {
  any position in chosen { groups.get(position) is some(group) and group.has(part) }
}

// The chosen groups have just the parts that can replace those in `needed`.
spec fn are_stand_ins(
  book: Book,
  groups: [List<PartId>],
  chosen: [Int],
  needed: [PartId],
  at: ModelYear,
) -> Bool {
  every other in needed {
    every part: PartId {
      is_in_any(groups, chosen, part) == can_replace(book, part, other, at)
    }
  }
}

// For each of the band's groups, the groups that can stand in for it, including itself.
fn stand_ins_by_group(book: Book, band: Band) -> List<List<Int>> {
  proved require are_groups_of(book, band.groups, band.first_year())
  claim result.size == band.groups.size
  claim every at, group in band.groups {
    are_stand_ins(book, band.groups, result[at], group, band.first_year())
  }

  replaced_by = replacing_groups(book, band)
  var stand_ins = List<List<Int>>()
  for group in 0..band.groups.size {
    invariant stand_ins.size == group
    invariant every at in 0..group {
      are_stand_ins(book, band.groups, stand_ins[at], band.groups[at], band.first_year())
    }

    reached = graph.reachable([group], from => replaced_by[from]).keys()
    proof search_finds_stand_ins(book, band.groups, band.first_year(), replaced_by, group, reached)
    stand_ins.push(reached)
  }

  stand_ins
}

// Each chosen group has a part that a row gives for one in `needed`, and no such part is left out.
spec fn are_replacing(
  book: Book,
  groups: [List<PartId>],
  chosen: [Int],
  needed: [PartId],
  at: ModelYear,
) -> Bool {
  (every position in chosen {
    groups.get(position) is some(group) and any part in group {
      any other in needed { is_recorded(book, part, other, at) }
    }
  })
    and every other in needed {
      every group in groups {
        every part in group {
          if is_recorded(book, part, other, at) { is_in_any(groups, chosen, part) }
        }
      }
    }
}

// For each of the band's groups, the groups with a part that directly replaces one of its own.
fn replacing_groups(book: Book, band: Band) -> List<List<Int>> {
  claim result.size == band.groups.size
  claim every at, group in band.groups {
    are_replacing(book, band.groups, result[at], group, band.first_year())
  }

  var group_of = Map<PartId, Int>()
  for at, group in band.groups {
    for part in group { group_of[part] = at }
  }

  prove every part, at in group_of { band.groups.get(at) is some(group) and group.has(part) }
  prove every group in band.groups {
    every part in group { group_of.has(part) }
  }

  band.groups.map(group => groups_replacing(book, group, group_of, band.first_year()))
}

spec fn has_replacement(
  book: Book,
  group_of: Map<PartId, Int>,
  group: Int,
  needed: [PartId],
  at: ModelYear,
) -> Bool {
  any part: PartId {
    group_of.get(part) == group and any other in needed { is_recorded(book, part, other, at) }
  }
}

fn groups_replacing(
  book: Book,
  needed: [PartId],
  group_of: Map<PartId, Int>,
  at: ModelYear,
) -> List<Int> {
  claim every position in result { has_replacement(book, group_of, position, needed, at) }
  claim every other in needed {
    every part, group in group_of {
      if is_recorded(book, part, other, at) { result.has(group) }
    }
  }

  var replacing = Set<Int>()
  for done, part in needed {
    invariant every other in needed[..done] {
      every newer, group in group_of {
        if is_recorded(book, newer, other, at) { replacing.has(group) }
      }
    }

    substitutes = book.parts[part].substitutes
    spec before = replacing
    for rows_done, substitute in substitutes {
      invariant every group in before { replacing.has(group) }
      invariant every row in substitutes[..rows_done] {
        if row.holds_on(at) and group_of.get(row.part) is some(group) { replacing.has(group) }
      }

      invariant every position in replacing {
        has_replacement(book, group_of, position, needed, at)
      }

      if substitute.holds_on(at) and group_of.get(substitute.part) is some(other) {
        prove is_recorded(book, substitute.part, part, at)
        prove has_replacement(book, group_of, other, needed, at)
        replacing.add(other)
      }
    }
  }

  replacing.keys()
}
