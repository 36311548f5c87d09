// Shows that the other rules leave no room for a harmful swap.
part of harms

pub proof fn all_is_safe(book: Book, families: [Family], found: Substitutions) {
  require has_no_loops(book), only_kits_replace_kits(book)
  require every family in families {
    has_supported_vehicles(book, family) and swaps_on_all_vehicles(book, family)
  }

  require lists_just_the_supported(book, families, found)
  claim every family in families { is_safe_family(book, family) } by {
    family_is_safe(book, family)
  }

  claim every offer: Offer {
    if is_listed(found, offer) { is_safe_offer(book, families, offer) }
  } by {
    offer_is_safe(book, families, found, offer)
  }
}

proof fn family_is_safe(book: Book, family: Family) {
  require has_no_loops(book), only_kits_replace_kits(book)
  require has_supported_vehicles(book, family), swaps_on_all_vehicles(book, family)
  claim is_safe_family(book, family)

  prove every at: ModelYear {
    every part in family.parts {
      every needed in family.parts {
        if spans_cover(family.vehicles, at) { is_safe_swap(book, part, needed, at) }
      }
    }
  } by {
    chain_is_safe(book, part, needed, at)
  }
}

proof fn offer_is_safe(book: Book, families: [Family], found: Substitutions, offer: Offer) {
  require has_no_loops(book), only_kits_replace_kits(book)
  require every family in families {
    has_supported_vehicles(book, family) and swaps_on_all_vehicles(book, family)
  }

  require lists_just_the_supported(book, families, found), is_listed(found, offer)
  claim is_safe_offer(book, families, offer)

  prove substitutions.has_chain(book, families, offer.source, offer.needed, offer.at)
  prove every a: PartId {
    every b: PartId {
      if is_member(families, offer.source, a)
          and is_member(families, offer.needed, b)
          and can_replace(book, a, b, offer.at) {
        is_safe_offer(book, families, offer)
      }
    }
  } by {
    one_chain_serves_all(
      book,
      families[Int(offer.source)],
      families[Int(offer.needed)],
      a,
      b,
      offer.at,
    )
  }
}

proof fn one_chain_serves_all(
  book: Book,
  source: Family,
  needed: Family,
  a: PartId,
  b: PartId,
  at: ModelYear,
) {
  require has_no_loops(book), only_kits_replace_kits(book), is_listed_year(book, at)
  require has_supported_vehicles(book, source), swaps_on_all_vehicles(book, source)
  require has_supported_vehicles(book, needed), swaps_on_all_vehicles(book, needed)
  require source.parts.has(a), needed.parts.has(b), can_replace(book, a, b, at)
  claim every part in source.parts {
    every other in needed.parts { is_safe_swap(book, part, other, at) }
  } by {
    meaning.both_fit(book, a, b, at)
    prove spans_cover(source.vehicles, at) and spans_cover(needed.vehicles, at)
    meaning.join_chains(book, part, a, b, at)
    meaning.join_chains(book, part, b, other, at)
    chain_is_safe(book, part, other, at)
  }
}

proof fn chain_is_safe(book: Book, part: PartId, needed: PartId, at: ModelYear) {
  require has_no_loops(book), only_kits_replace_kits(book)
  require is_listed_year(book, at), can_replace(book, part, needed, at)
  claim is_safe_swap(book, part, needed, at)

  prove loops.has_no_way_back(book, at)

  meaning.no_chain_lowers(book, at, other => Int(is_listed_kit(book, other)), part, needed)
  meaning.fit_has_no_misfit_row(book, part, at)
}
