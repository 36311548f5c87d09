// Decides which parts fit one model year of one vehicle.
import graph
import ./book { Book, FitNote, ModelYear, PartId, is_recorded }

spec fn is_noted(notes: [FitNote], part: PartId, year: Int) -> Bool {
  any note in notes {
    note.part == part and note.years.first <= year <= note.years.last
  }
}

// Whether the records support `part`, given that they support the parts in `known`.
spec fn is_supported(book: Book, part: PartId, at: ModelYear, known: [PartId]) -> Bool {
  is_noted(book.vehicles[at.vehicle].fits, part, at.year)
    or (book.parts.get(Int(part)) is some(listed)
      and not listed.has_own_fits
      and any older in known { is_recorded(book, part, older, at) })
}

// Starts from the "fits" rows, and follows replacements to parts that have no such rows.
pub fn parts_that_fit(book: Book, at: ModelYear) -> List<PartId> {
  // Each part rests on its own row or on an earlier part, so parts can't vouch for each other.
  claim every i in 0..result.size { is_supported(book, result[i], at, result[..i]) }

  // No chain of replacements overrides a "does not fit" row.
  claim every part in result {
    not is_noted(book.vehicles[at.vehicle].misfits, part, at.year)
  }

  barred = ruled_out(book, at)
  var seen = Set<PartId>(), fitting = List<PartId>()
  for note in book.vehicles[at.vehicle].fits {
    if not note.years.has(at.year) or barred.has(note.part) { continue }
    if seen.add(note.part) { fitting.push(note.part) }
  }

  var next = 0
  while next < fitting.size {
    older = fitting[next]
    for substitute in book.parts[older].substitutes {
      newer = substitute.part
      if not substitute.holds_on(at) or book.parts[newer].has_own_fits { continue }
      if not barred.has(newer) and seen.add(newer) { fitting.push(newer) }
    }

    next += 1
  }

  fitting
}

// Returns the parts that are noted not to fit, and every kit that holds one.
pub fn ruled_out(book: Book, at: ModelYear) -> Set<PartId> {
  claim every note in book.vehicles[at.vehicle].misfits {
    if note.years.first <= at.year <= note.years.last { result.has(note.part) }
  }

  notes = book.vehicles[at.vehicle].misfits.filter(note => note.years.has(at.year))
  graph.reachable(notes.map(note => note.part), part => book.parts[part].packed_in)
}
