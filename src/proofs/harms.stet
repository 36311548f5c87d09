// Shows that the other rules leave no room for a harmful swap.
part of harms

pub proof fn all_is_safe(book: Book, families: [Family], found: Substitutions) {
  require has_no_loops(book)
  require every family in families {
    has_supported_vehicles(book, family) and swaps_on_all_vehicles(book, family)
  }

  require lists_just_the_supported(book, families, found)
  claim every family in families { is_safe_family(book, family) }

  claim every offer: Offer {
    if is_listed(found, offer) { is_safe_offer(book, families, offer) }
  } by {
    offer_is_safe(book, families, found, offer)
  }
}

proof fn offer_is_safe(book: Book, families: [Family], found: Substitutions, offer: Offer) {
  require has_no_loops(book)
  require every family in families {
    has_supported_vehicles(book, family) and swaps_on_all_vehicles(book, family)
  }

  require lists_just_the_supported(book, families, found), is_listed(found, offer)
  claim is_safe_offer(book, families, offer)

  prove every a: PartId {
    every b: PartId {
      if is_member(families, offer.source, a)
          and is_member(families, offer.needed, b)
          and can_replace(book, a, b, offer.at) {
        is_safe_offer(book, families, offer)
      }
    }
  } by {
    one_chain_serves_all(
      book,
      families[Int(offer.source)],
      families[Int(offer.needed)],
      a,
      b,
      offer.at,
    )
  }
}

proof fn one_chain_serves_all(
  book: Book,
  source: Family,
  needed: Family,
  a: PartId,
  b: PartId,
  at: ModelYear,
) {
  require has_no_loops(book), is_listed_year(book, at)
  require has_supported_vehicles(book, source), swaps_on_all_vehicles(book, source)
  require has_supported_vehicles(book, needed), swaps_on_all_vehicles(book, needed)
  require source.parts.has(a), needed.parts.has(b), can_replace(book, a, b, at)
  claim every part in source.parts {
    every other in needed.parts { is_safe_swap(book, part, other, at) }
  } by {
    meaning.both_fit(book, a, b, at)

    // Three chains are joined: part replaces a, a replaces b, and b replaces other.
    meaning.join_chains(book, part, a, b, at)
    meaning.join_chains(book, part, b, other, at)
    chain_is_safe(book, part, other, at)
  }
}

proof fn chain_is_safe(book: Book, part: PartId, needed: PartId, at: ModelYear) {
  require has_no_loops(book)
  require is_listed_year(book, at), can_replace(book, part, needed, at)
  claim is_safe_swap(book, part, needed, at)

  meaning.no_chain_lowers(book, at, other => Int(is_listed_kit(book, other)), part, needed)
  prove every nest: List<PartId> {
    if nest.first() == part and is_nested(book, nest) and not meaning.is_left_out(book, part, at) {
      every inner in nest {
        has_fit_row(book, inner, at) or not has_any_fit_row(book, inner)
      }
    }
  } by {
    nothing_is_left_out(book, nest, at, nest.size - 1)
  }
}

proof fn nothing_is_left_out(book: Book, nest: [PartId], at: ModelYear, last: Int) {
  require is_nested(book, nest), 0 <= last < nest.size, not meaning.is_left_out(book, nest[0], at)
  decreases last
  claim not meaning.is_left_out(book, nest[last], at)
  claim every i in 0..=last {
    has_fit_row(book, nest[i], at) or not has_any_fit_row(book, nest[i])
  }

  if last > 0 {
    nothing_is_left_out(book, nest, at, last - 1)
    meaning.left_out_by_row_or_contents(book, nest[last - 1], at)
  }
}
