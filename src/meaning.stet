// What the book's rows mean, one model year at a time. The claims are written in these words, and
// none of them calls the code that's being judged.
part proofs/meaning

import ./book { Book, FitNote, PartId, has_any_fit_row, holds, is_cross_referenced }
import ./replacements { has_replacement_row, is_chain_step }
import ./spans { ModelYear }

// The length of a chain of rows, which has no limit.
spec data Length { rows: Int }

pub spec fn is_noted(notes: [FitNote], part: PartId, year: Int) -> Bool {
  any note in notes {
    note.part == part and note.years.first <= year <= note.years.last
  }
}

pub spec fn has_fit_row(book: Book, part: PartId, at: ModelYear) -> Bool {
  book.vehicles.get(Int(at.vehicle)) is some(vehicle) and is_noted(vehicle.fits, part, at.year)
}

pub spec fn has_misfit_row(book: Book, part: PartId, at: ModelYear) -> Bool {
  book.vehicles.get(Int(at.vehicle)) is some(vehicle) and is_noted(vehicle.misfits, part, at.year)
}

// The part has a "does not fit" row, or something inside it has, however deep.
pub spec fn is_barred(book: Book, part: PartId, at: ModelYear) -> Bool {
  opaque
  any length: Length { is_barred_within(book, part, at, length.rows) }
}

spec fn is_barred_within(book: Book, part: PartId, at: ModelYear, rows: Int) -> Bool {
  if rows <= 0 { return false }
  has_misfit_row(book, part, at) or any inner: PartId {
    holds(book, part, inner) and is_barred_within(book, inner, at, rows - 1)
  }
}

// The part has "fits" rows that leave this model year out, or something inside it has, however
// deep.
pub spec fn is_left_out(book: Book, part: PartId, at: ModelYear) -> Bool {
  opaque
  any length: Length { is_left_out_within(book, part, at, length.rows) }
}

spec fn is_left_out_within(book: Book, part: PartId, at: ModelYear, rows: Int) -> Bool {
  if rows <= 0 { return false }
  (has_any_fit_row(book, part) and not has_fit_row(book, part, at)) or any inner: PartId {
    holds(book, part, inner) and is_left_out_within(book, inner, at, rows - 1)
  }
}

// The records support the part on this model year. It has a "fits" row for it, or else it has no
// such row at all, holds nothing that's left out, and replaces a part that fits. The chain has to
// end, so parts can't vouch for each other.
pub spec fn fits(book: Book, part: PartId, at: ModelYear) -> Bool {
  opaque
  any length: Length { fits_within(book, part, at, length.rows) }
}

spec fn fits_within(book: Book, part: PartId, at: ModelYear, rows: Int) -> Bool {
  if rows <= 0 or is_barred(book, part, at) { return false }
  if has_any_fit_row(book, part) { return has_fit_row(book, part, at) }
  if is_left_out(book, part, at) { return false }
  any older: PartId {
    is_chain_step(book, part, older, at) and fits_within(book, older, at, rows - 1)
  }
}

// A chain of rows leads from `needed` to `part`, always from a part to one that replaces it, and
// every part in it fits.
pub spec fn can_replace(book: Book, part: PartId, needed: PartId, at: ModelYear) -> Bool {
  opaque
  any length: Length { replaces_within(book, part, needed, at, length.rows) }
}

spec fn replaces_within(
  book: Book,
  part: PartId,
  needed: PartId,
  at: ModelYear,
  rows: Int,
) -> Bool {
  if rows < 0 or not fits(book, part, at) { return false }
  part == needed or any older: PartId {
    is_chain_step(book, part, older, at) and replaces_within(book, older, needed, at, rows - 1)
  }
}

pub spec fn can_all_replace(book: Book, parts: [PartId], needed: [PartId], at: ModelYear) -> Bool {
  every part in parts {
    every other in needed { can_replace(book, part, other, at) }
  }
}

// The vehicle was made in this year.
pub spec fn is_listed_year(book: Book, at: ModelYear) -> Bool {
  book.vehicles.get(Int(at.vehicle)) is some(vehicle)
    and vehicle.years.first <= at.year <= vehicle.years.last
}

// No row covers one of these model years and not the other.
pub spec fn have_same_rows(book: Book, a: ModelYear, b: ModelYear) -> Bool {
  opaque
  every part: PartId {
    has_fit_row(book, part, a) == has_fit_row(book, part, b)
      and has_misfit_row(book, part, a) == has_misfit_row(book, part, b)
      and every other: PartId {
        has_replacement_row(book, part, other, a) == has_replacement_row(book, part, other, b)
      }
  }
}
