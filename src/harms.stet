// What would hurt a mechanic who trusted the results, in terms of single rows of the book. These
// would catch a mistake in meaning.stet, which the other claims would share.
part proofs/harms

import ./book { Book, PartId, has_any_fit_row, holds, is_listed_kit }
import ./families { Family, has_supported_vehicles, is_member, swaps_on_all_vehicles }
import ./loops { has_no_loops }
import ./meaning { can_replace, fits, has_fit_row, has_misfit_row, is_listed_year }
import ./replacements { is_one_way }
import ./spans { ModelYear, spans_cover }
import ./substitutions { Offer, Substitutions, is_listed, lists_just_the_supported }

// Each part is packed in the one before it.
spec fn is_nested(book: Book, nest: [PartId]) -> Bool {
  every i in 1..nest.size { holds(book, nest[i - 1], nest[i]) }
}

// The kit has no "fits" rows, and something inside it has some that leave this model year out.
spec fn borrows_beyond_contents(book: Book, kit: PartId, at: ModelYear) -> Bool {
  opaque
  not has_any_fit_row(book, kit) and any nest: List<PartId> {
    nest.first() == kit and is_nested(book, nest) and any part in nest {
      has_any_fit_row(book, part) and not has_fit_row(book, part, at)
    }
  }
}

// Fitting `part` in place of `needed` has a chain behind it. It turns no one-way row around, goes
// against no "does not fit" row, and doesn't give a loose part for a kit, or a kit on a year that
// it borrows beyond its contents.
spec fn is_safe_swap(book: Book, part: PartId, needed: PartId, at: ModelYear) -> Bool {
  opaque
  can_replace(book, part, needed, at)
    and not is_one_way(book, needed, part, at)
    and not has_misfit_row(book, part, at)
    and (is_listed_kit(book, part) or not is_listed_kit(book, needed))
    and not borrows_beyond_contents(book, part, at)
}

pub spec fn is_safe_family(book: Book, family: Family) -> Bool {
  every at: ModelYear {
    every part in family.parts {
      every needed in family.parts {
        if spans_cover(family.vehicles, at) { is_safe_swap(book, part, needed, at) }
      }
    }
  }
}

// It's safe whichever members of the two families are meant.
pub spec fn is_safe_offer(book: Book, families: [Family], offer: Offer) -> Bool {
  opaque
  source = families.get(Int(offer.source)) else return false
  needed = families.get(Int(offer.needed)) else return false
  every part in source.parts {
    every other in needed.parts { is_safe_swap(book, part, other, offer.at) }
  }
}
