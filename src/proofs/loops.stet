// Shows that no chain leads back in a band, if every one-way link leaves its tangle.
part of loops

proof fn order_rules_out_loops(book: Book, band: Band, links: Links, tangles: [u32]) {
  require holds_throughout(book, band), links.are_those_of(book, band)
  require links.go_down(book, band, tangles), links.one_way_links_leave(tangles)
  claim every at: ModelYear {
    if band.span.covers(at) { has_no_way_back(book, at) }
  } by {
    order_rules_out_loops_on(book, band, links, tangles, at)
  }
}

spec fn tangle_of(links: Links, tangles: [u32], part: PartId) -> Int {
  node = links.nodes.get(part) else return 0
  Int(tangles.get(node) else 0)
}

proof fn order_rules_out_loops_on(
  book: Book,
  band: Band,
  links: Links,
  tangles: [u32],
  at: ModelYear,
) {
  require are_groups_of(book, band.groups, at), meaning.have_same_rows(book, band.first_year(), at)
  require links.are_those_of(book, band),
    links.go_down(book, band, tangles),
    links.one_way_links_leave(tangles)
  claim has_no_way_back(book, at)

  prove every part: PartId {
    if meaning.fits(book, part, at) { links.nodes.has(part) }
  }

  prove every newer: PartId {
    every older: PartId {
      if can_replace(book, older, newer, at) { not is_one_way(book, newer, older, at) }
    }
  } by {
    meaning.no_chain_lowers(book, at, part => tangle_of(links, tangles, part), older, newer)
  }
}
