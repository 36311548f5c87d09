// Decides which parts fit one model year of one vehicle.
import graph
import ./book { Book, PartId, has_any_fit_row, is_cross_referenced }
import ./meaning { fits, has_fit_row, has_heirs_of, is_barred, is_left_out, is_noted }
import ./replacements { is_chain_step, substitutes_match_rows }
import ./spans { ModelYear }

// Starts from the "fits" rows, and follows replacements to parts that have no such rows.
pub fn parts_that_fit(book: Book, at: ModelYear) -> List<PartId> {
  proved require is_cross_referenced(book), substitutes_match_rows(book)

  // These are all the parts that the records support, and no others.
  claim every part: PartId { result.has(part) == fits(book, part, at) }

  // No chain of replacements overrides a "does not fit" row.
  claim every part in result {
    not is_noted(book.vehicles[at.vehicle].misfits, part, at.year)
  }

  barred = ruled_out(book, at)
  var seen = Set<PartId>(), fitting = List<PartId>()
  notes = book.vehicles[at.vehicle].fits
  for done, note in notes {
    invariant every part: PartId { seen.has(part) == fitting.has(part) }
    invariant every part: PartId {
      if is_noted(notes[..done], part, at.year) { seen.has(part) or barred.has(part) }
    }

    if not note.years.has(at.year) or barred.has(note.part) { continue }
    proof meaning.fits_by_row(book, note.part, at)
    if seen.add(note.part) { fitting.push(note.part) }
  }

  noted = Set.of(notes.filter(note => note.years.has(at.year)).map(note => note.part))
  var verdicts = Map<PartId, Bool>(), next = 0
  while next < fitting.size {
    invariant every part in fitting { fits(book, part, at) }
    invariant are_verdicts_on(book, at, verdicts)

    invariant every i in 0..next { has_heirs_of(book, at, seen, fitting[i]) }

    older = fitting[next]
    substitutes = book.parts[older].substitutes
    spec seen_before = seen
    for done, substitute in substitutes {
      invariant every part: PartId { seen.has(part) == fitting.has(part) }
      invariant every part in seen_before { seen.has(part) }
      invariant every row in substitutes[..done] {
        if row.holds_on(at) and is_chain_step(book, row.part, older, at) {
          seen.has(row.part)
            or barred.has(row.part)
            or has_any_fit_row(book, row.part)
            or is_left_out(book, row.part, at)
        }
      }

      newer = substitute.part
      if not substitute.is_followed(book, older, at) or book.parts[newer].has_own_fits { continue }
      if barred.has(newer) { continue }
      proof meaning.left_out_by_row_or_contents(book, newer, at)
      if book.parts[newer].is_kit() and leaves_out(book, newer, at, noted, edit verdicts) {
        continue
      }

      proof meaning.fits_by_replacing(book, newer, older, at)
      if seen.add(newer) { fitting.push(newer) }
    }

    prove has_heirs_of(book, at, seen, older)
    next += 1
  }

  proof meaning.has_all_fitting(book, at, seen)
  fitting
}

spec fn are_verdicts_on(book: Book, at: ModelYear, verdicts: Map<PartId, Bool>) -> Bool {
  every part, verdict in verdicts { verdict == is_left_out(book, part, at) }
}

// Whether the kit, or anything inside it, has "fits" rows and isn't among the parts that are
// `noted` for the year. `verdicts` keeps the answers, so that no kit is opened twice.
fn leaves_out(
  book: Book,
  kit: PartId,
  at: ModelYear,
  noted: Set<PartId>,
  edit verdicts: Map<PartId, Bool>,
) -> Bool {
  proved require is_cross_referenced(book), are_verdicts_on(book, at, verdicts)
  proved require every part: PartId { noted.has(part) == has_fit_row(book, part, at) }
  claim result == is_left_out(book, kit, at), are_verdicts_on(book, at, verdicts)

  if verdicts.get(kit) is some(verdict) { return verdict }
  unjudged = graph.reachable([kit], part => {
    book.parts[part].contents.keys().filter(inner => not verdicts.has(inner))
  })

  // A kit's verdict is made from those of its contents, so the shallowest parts have to come first.
  for part in unjudged.keys().sorted_by(part => book.parts[part].depth) {
    invariant are_verdicts_on(book, at, verdicts)

    proof meaning.left_out_by_row_or_contents(book, part, at)
    listed = book.parts[part]
    verdicts[part] = (listed.has_own_fits and not noted.has(part))
      or listed.contents.any((inner, _) => verdicts[inner])
  }

  verdicts[kit]
}

// Returns the parts that are noted not to fit, and every kit that holds one.
pub fn ruled_out(book: Book, at: ModelYear) -> Set<PartId> {
  claim if is_cross_referenced(book) {
    every part: PartId { result.has(part) == is_barred(book, part, at) }
  }

  claim every note in book.vehicles[at.vehicle].misfits {
    if note.years.first <= at.year <= note.years.last { result.has(note.part) }
  }

  notes = book.vehicles[at.vehicle].misfits.filter(note => note.years.has(at.year))
  barred = graph.reachable(notes.map(note => note.part), part => book.parts[part].packed_in)
  proof if is_cross_referenced(book) {
    meaning.are_all_barred(book, at, barred.keys())
    meaning.has_all_barred(book, at, barred)
  }

  barred
}
