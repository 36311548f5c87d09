// Lemmas that let other proofs follow a chain one row at a time, with no mention of its length.
part of meaning

pub proof fn are_all_barred(book: Book, at: ModelYear, found: [PartId]) {
  require is_cross_referenced(book)
  require every i, part in found {
    has_misfit_row(book, part, at) or any j in 0..i {
      Int(found[j]) >= book.parts.size or holds(book, part, found[j])
    }
  }

  claim every part in found { is_barred(book, part, at) and Int(part) < book.parts.size }

  if found.last() is some(last) {
    earlier = found[..found.size - 1]
    are_all_barred(book, at, earlier)
    if earlier.first_where(part => holds(book, last, part)) is some(inner) {
      barred_by_contents(book, last, inner, at)
    } else {
      barred_by_chain(book, last, at, Length { rows: 1 })
    }
  }
}

proof fn barred_by_contents(book: Book, kit: PartId, inner: PartId, at: ModelYear) {
  require holds(book, kit, inner), is_barred(book, inner, at)
  claim is_barred(book, kit, at)

  prove every length: Length {
    if is_barred_within(book, inner, at, length.rows) { is_barred(book, kit, at) }
  } by {
    barred_by_chain(book, kit, at, Length { rows: length.rows + 1 })
  }
}

proof fn barred_by_chain(book: Book, part: PartId, at: ModelYear, length: Length) {
  require is_barred_within(book, part, at, length.rows)
  claim is_barred(book, part, at)
}

// No single row would bar a part that's missing from `found`.
pub spec fn bars_no_more(book: Book, at: ModelYear, found: Set<PartId>) -> Bool {
  every part: PartId {
    found.has(part)
      or (not has_misfit_row(book, part, at)
        and every inner: PartId { not (holds(book, part, inner) and found.has(inner)) })
  }
}

pub proof fn has_all_barred(book: Book, at: ModelYear, found: Set<PartId>) {
  require bars_no_more(book, at, found)
  claim every part: PartId {
    if is_barred(book, part, at) { found.has(part) }
  }

  prove every length: Length {
    every part: PartId {
      if is_barred_within(book, part, at, length.rows) { found.has(part) }
    }
  } by {
    has_all_barred_within(book, at, found, length.rows)
  }
}

proof fn has_all_barred_within(book: Book, at: ModelYear, found: Set<PartId>, rows: Int) {
  require bars_no_more(book, at, found)
  claim every part: PartId {
    if is_barred_within(book, part, at, rows) { found.has(part) }
  }

  if rows > 0 { has_all_barred_within(book, at, found, rows - 1) }
}

pub proof fn left_out_by_row_or_contents(book: Book, part: PartId, at: ModelYear) {
  claim is_left_out(book, part, at)
    == ((has_any_fit_row(book, part) and not has_fit_row(book, part, at))
      or any inner: PartId { holds(book, part, inner) and is_left_out(book, inner, at) })

  if has_any_fit_row(book, part) and not has_fit_row(book, part, at) {
    left_out_by_chain(book, part, at, Length { rows: 1 })
  }

  prove every inner: PartId {
    every length: Length {
      if holds(book, part, inner) and is_left_out_within(book, inner, at, length.rows) {
        is_left_out(book, part, at)
      }
    }
  } by {
    left_out_by_chain(book, part, at, Length { rows: length.rows + 1 })
  }

  prove every inner: PartId {
    every length: Length {
      if is_left_out_within(book, inner, at, length.rows - 1) { is_left_out(book, inner, at) }
    }
  } by {
    left_out_by_chain(book, inner, at, Length { rows: length.rows - 1 })
  }
}

proof fn left_out_by_chain(book: Book, part: PartId, at: ModelYear, length: Length) {
  require is_left_out_within(book, part, at, length.rows)
  claim is_left_out(book, part, at)
}

pub proof fn fits_by_row(book: Book, part: PartId, at: ModelYear) {
  require has_fit_row(book, part, at), not is_barred(book, part, at)
  claim fits(book, part, at)

  fits_by_chain(book, part, at, Length { rows: 1 })
}

pub proof fn fits_by_replacing(book: Book, part: PartId, older: PartId, at: ModelYear) {
  require is_chain_step(book, part, older, at), fits(book, older, at)
  require not has_any_fit_row(book, part), not is_barred(book, part, at)
  require not is_left_out(book, part, at)
  claim fits(book, part, at)

  prove every length: Length {
    if fits_within(book, older, at, length.rows) { fits(book, part, at) }
  } by {
    fits_by_chain(book, part, at, Length { rows: length.rows + 1 })
  }
}

proof fn fits_by_chain(book: Book, part: PartId, at: ModelYear, length: Length) {
  require fits_within(book, part, at, length.rows)
  claim fits(book, part, at)
}

// Whether `found` has each part that takes its fit straight from `older`.
pub spec fn has_heirs_of(book: Book, at: ModelYear, found: Set<PartId>, older: PartId) -> Bool {
  every part: PartId {
    if is_chain_step(book, part, older, at) {
      found.has(part)
        or has_any_fit_row(book, part)
        or is_barred(book, part, at)
        or is_left_out(book, part, at)
    }
  }
}

// No single row would support a part that's missing from `found`.
pub spec fn supports_no_more(book: Book, at: ModelYear, found: Set<PartId>) -> Bool {
  (every older in found { has_heirs_of(book, at, found, older) }) and every part: PartId {
    if has_fit_row(book, part, at) { found.has(part) or is_barred(book, part, at) }
  }
}

pub proof fn has_all_fitting(book: Book, at: ModelYear, found: Set<PartId>) {
  require supports_no_more(book, at, found)
  claim every part: PartId {
    if fits(book, part, at) { found.has(part) }
  }

  prove every length: Length {
    every part: PartId {
      if fits_within(book, part, at, length.rows) { found.has(part) }
    }
  } by {
    has_all_fitting_within(book, at, found, length.rows)
  }
}

proof fn has_all_fitting_within(book: Book, at: ModelYear, found: Set<PartId>, rows: Int) {
  require supports_no_more(book, at, found)
  claim every part: PartId {
    if fits_within(book, part, at, rows) { found.has(part) }
  }

  if rows > 0 { has_all_fitting_within(book, at, found, rows - 1) }
}

proof fn replaces_by_chain(
  book: Book,
  part: PartId,
  needed: PartId,
  at: ModelYear,
  length: Length,
) {
  require replaces_within(book, part, needed, at, length.rows)
  claim can_replace(book, part, needed, at)
}

pub proof fn replaces_by_row(book: Book, part: PartId, needed: PartId, at: ModelYear) {
  require fits(book, part, at), fits(book, needed, at), is_chain_step(book, part, needed, at)
  claim can_replace(book, part, needed, at)
}

proof fn add_row(book: Book, part: PartId, older: PartId, needed: PartId, at: ModelYear) {
  require fits(book, part, at), is_chain_step(book, part, older, at)
  require can_replace(book, older, needed, at)
  claim can_replace(book, part, needed, at)

  prove every length: Length {
    if replaces_within(book, older, needed, at, length.rows) { can_replace(book, part, needed, at) }
  } by {
    replaces_by_chain(book, part, needed, at, Length { rows: length.rows + 1 })
  }
}

pub proof fn join_chains(book: Book, a: PartId, b: PartId, c: PartId, at: ModelYear) {
  require can_replace(book, a, b, at), can_replace(book, b, c, at)
  claim can_replace(book, a, c, at)

  prove every length: Length {
    if replaces_within(book, a, b, at, length.rows) { can_replace(book, a, c, at) }
  } by {
    join_chains_within(book, a, b, c, at, length.rows)
  }
}

proof fn join_chains_within(book: Book, a: PartId, b: PartId, c: PartId, at: ModelYear, rows: Int) {
  require replaces_within(book, a, b, at, rows), can_replace(book, b, c, at)
  decreases max(rows + 1, 0)
  claim can_replace(book, a, c, at)

  prove every older: PartId {
    if is_chain_step(book, a, older, at) and replaces_within(book, older, b, at, rows - 1) {
      can_replace(book, a, c, at)
    }
  } by {
    join_chains_within(book, older, b, c, at, rows - 1)
    add_row(book, a, older, c, at)
  }
}

pub proof fn same_rows_mean_the_same(book: Book, a: ModelYear, b: ModelYear) {
  require have_same_rows(book, a, b)
  claim every part: PartId { fits(book, part, a) == fits(book, part, b) }
  claim every part: PartId {
    every needed: PartId {
      can_replace(book, part, needed, a) == can_replace(book, part, needed, b)
    }
  }

  prove every part: PartId { is_barred(book, part, a) == is_barred(book, part, b) }
  prove every part: PartId { is_left_out(book, part, a) == is_left_out(book, part, b) }

  prove every part: PartId { fits(book, part, a) == fits(book, part, b) }
  prove every length: Length { have_same_chains(book, a, b, length.rows) }
}

spec fn have_same_chains(book: Book, a: ModelYear, b: ModelYear, rows: Int) -> Bool {
  every part: PartId {
    every needed: PartId {
      replaces_within(book, part, needed, a, rows) == replaces_within(book, part, needed, b, rows)
    }
  }
}

pub spec fn no_row_lowers(book: Book, at: ModelYear, rank: fn(PartId) -> Int) -> Bool {
  every part: PartId {
    every needed: PartId {
      if fits(book, part, at) and fits(book, needed, at) and is_chain_step(book, part, needed, at) {
        rank(part) >= rank(needed)
      }
    }
  }
}

// This is how to show that there's no chain between two parts.
pub proof fn no_chain_lowers(
  book: Book,
  at: ModelYear,
  rank: fn(PartId) -> Int,
  part: PartId,
  needed: PartId,
) {
  require no_row_lowers(book, at, rank), can_replace(book, part, needed, at)
  claim fits(book, part, at), fits(book, needed, at), rank(part) >= rank(needed)

  prove every length: Length {
    if replaces_within(book, part, needed, at, length.rows) {
      fits(book, part, at) and fits(book, needed, at) and rank(part) >= rank(needed)
    }
  } by {
    no_chain_lowers_within(book, at, rank, needed, length.rows)
  }
}

proof fn no_chain_lowers_within(
  book: Book,
  at: ModelYear,
  rank: fn(PartId) -> Int,
  needed: PartId,
  rows: Int,
) {
  require no_row_lowers(book, at, rank)
  claim every part: PartId {
    if replaces_within(book, part, needed, at, rows) {
      fits(book, part, at) and fits(book, needed, at) and rank(part) >= rank(needed)
    }
  }

  if rows >= 0 { no_chain_lowers_within(book, at, rank, needed, rows - 1) }
}

pub proof fn both_fit(book: Book, part: PartId, needed: PartId, at: ModelYear) {
  require can_replace(book, part, needed, at)
  claim fits(book, part, at), fits(book, needed, at)

  no_chain_lowers(book, at, _ => 0, part, needed)
}
