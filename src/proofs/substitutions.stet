// Lemmas that tie a search among a band's groups to the chains in the book.
part of substitutions

spec fn are_links(book: Book, groups: [List<PartId>], at: ModelYear, links: [List<Int>]) -> Bool {
  are_groups_of(book, groups, at)
    and links.size == groups.size
    and every i, group in groups { are_replacing(book, groups, links[i], group, at) }
}

// Each is the start, or is linked from an earlier one if that's in range.
spec fn follows_links(links: [List<Int>], start: Int, reached: [Int]) -> Bool {
  every i, group in reached {
    group == start or any j in 0..i {
      not 0 <= reached[j] < links.size or links[reached[j]].has(group)
    }
  }
}

proof fn search_finds_stand_ins(
  book: Book,
  groups: [List<PartId>],
  at: ModelYear,
  links: [List<Int>],
  start: Int,
  reached: [Int],
) {
  require are_links(book, groups, at, links), 0 <= start < groups.size
  require reached.has(start), follows_links(links, start, reached)
  require every from in reached {
    if links.get(from) is some(linked) {
      every to in linked { reached.has(to) }
    }
  }

  claim are_stand_ins(book, groups, reached, groups[start], at)

  prove every i in 0..reached.size {
    groups.get(reached[i]) is some(group) and can_all_replace(book, group, groups[start], at)
  } by {
    reached_group_stands_in(book, groups, at, links, start, reached, i)
  }

  prove meaning.no_row_lowers(book, at, part => Int(is_in_any(groups, reached, part)))
  prove every needed in groups[start] {
    every part: PartId {
      if can_replace(book, part, needed, at) { is_in_any(groups, reached, part) }
    }
  } by {
    meaning.no_chain_lowers(book, at, other => Int(is_in_any(groups, reached, other)), part, needed)
  }
}

proof fn reached_group_stands_in(
  book: Book,
  groups: [List<PartId>],
  at: ModelYear,
  links: [List<Int>],
  start: Int,
  reached: [Int],
  i: Int,
) {
  require are_links(book, groups, at, links), 0 <= start < groups.size
  require follows_links(links, start, reached), 0 <= i < reached.size
  decreases i
  claim groups.get(reached[i]) is some(group) and can_all_replace(book, group, groups[start], at)

  prove every j in 0..i {
    if not 0 <= reached[j] < links.size or links[reached[j]].has(reached[i]) {
      groups.get(reached[i]) is some(group) and can_all_replace(book, group, groups[start], at)
    }
  } by {
    reached_group_stands_in(book, groups, at, links, start, reached, j)
    one_row_joins_groups(book, groups[reached[i]], groups[reached[j]], groups[start], at)
  }
}

proof fn one_row_joins_groups(
  book: Book,
  newer: [PartId],
  older: [PartId],
  needed: [PartId],
  at: ModelYear,
) {
  require can_all_replace(book, newer, newer, at), can_all_replace(book, older, needed, at)
  require every part in newer { fits(book, part, at) }, every part in older { fits(book, part, at) }
  require any a in newer {
    any b in older { is_chain_step(book, a, b, at) }
  }

  claim can_all_replace(book, newer, needed, at)

  prove every a in newer {
    every b in older {
      if is_chain_step(book, a, b, at) { can_all_replace(book, newer, needed, at) }
    }
  } by {
    meaning.replaces_by_row(book, a, b, at)
    replace_through(book, newer, a, b, needed, at)
  }
}

proof fn replace_through(
  book: Book,
  parts: [PartId],
  a: PartId,
  b: PartId,
  needed: [PartId],
  at: ModelYear,
) {
  require every part in parts { can_replace(book, part, a, at) }
  require can_replace(book, a, b, at)
  require every other in needed { can_replace(book, b, other, at) }
  claim can_all_replace(book, parts, needed, at)

  prove every part in parts {
    every other in needed { can_replace(book, part, other, at) }
  } by {
    // Three chains are joined: part replaces a, a replaces b, and b replaces other.
    meaning.join_chains(book, part, a, b, at)
    meaning.join_chains(book, part, b, other, at)
  }
}

// The offer is from a family of one of the chosen groups, for one of those in `needs`.
spec fn joins(
  offer: Offer,
  by_group: [Set<FamilyId>],
  chosen: [Int],
  needs: Set<FamilyId>,
) -> Bool {
  needs.has(offer.needed) and any group in chosen {
    by_group.get(group) is some(sources) and sources.has(offer.source)
  }
}

proof fn groups_give_offers(
  book: Book,
  band: Band,
  families: [Family],
  by_group: [Set<FamilyId>],
  stand_ins: [List<Int>],
) {
  require holds_throughout(book, band),
    by_group.size == band.groups.size,
    stand_ins.size == band.groups.size
  require every i, group in band.groups { are_families_of(families, group, by_group[i]) }
  require every i, group in band.groups {
    are_stand_ins(book, band.groups, stand_ins[i], group, band.first_year())
  }

  claim every offer: Offer {
    if band.span.covers(offer.at) {
      has_chain(book, families, offer.source, offer.needed, offer.at)
          == (any i in 0..by_group.size { joins(offer, by_group, stand_ins[i], by_group[i]) })
        and every ids in by_group {
          if ids.has(offer.source) and ids.has(offer.needed) {
            has_chain(book, families, offer.needed, offer.source, offer.at)
          }
        }
    }
  } by {
    meaning.same_rows_mean_the_same(book, band.first_year(), offer.at)
    groups_give_offer(book, band.groups, families, by_group, stand_ins, offer)
  }
}

proof fn groups_give_offer(
  book: Book,
  groups: [List<PartId>],
  families: [Family],
  by_group: [Set<FamilyId>],
  stand_ins: [List<Int>],
  offer: Offer,
) {
  require are_groups_of(book, groups, offer.at),
    by_group.size == groups.size,
    stand_ins.size == groups.size
  require every i, group in groups { are_families_of(families, group, by_group[i]) }
  require every i, group in groups { are_stand_ins(book, groups, stand_ins[i], group, offer.at) }
  claim has_chain(book, families, offer.source, offer.needed, offer.at)
    == any i in 0..by_group.size { joins(offer, by_group, stand_ins[i], by_group[i]) }
  claim every ids in by_group {
    if ids.has(offer.source) and ids.has(offer.needed) {
      has_chain(book, families, offer.needed, offer.source, offer.at)
    }
  }

  prove every part: PartId {
    every other: PartId {
      if is_member(families, offer.source, part)
          and is_member(families, offer.needed, other)
          and can_replace(book, part, other, offer.at) {
        any i in 0..by_group.size { joins(offer, by_group, stand_ins[i], by_group[i]) }
      }
    }
  } by {
    meaning.both_fit(book, part, other, offer.at)
    if groups.find_where(group => group.has(other)) is some(i) {
      prove is_in_any(groups, stand_ins[i], part)
    }
  }
}
