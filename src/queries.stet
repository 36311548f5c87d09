// Lists the places where the book was read cautiously, so that the yard can fill in what it knows.
import graph
import ./bands { Band }
import ./book { Book, PartId }
import ./families { Catalog }
import ./fitting
import ./replacements { is_loose_for_kit }
import ./sheets { Sheet }
import ./spans { Span, add_span }

// A row that ties `part` to `other`, on vehicles where only `other` is known to fit.
data Gap { line: Int, part: PartId, other: PartId }

pub fn queries(book: Book, bands: [Band], catalog: Catalog) -> List<Text> {
  unfitted_parts(book, catalog)
    + loose_parts_for_kits(book)
    + unused_rows(book, catalog)
    + replacement_gaps(book, bands)
    + kit_gaps(book, bands)
    + lookalike_parts(book)
}

fn unfitted_parts(book: Book, catalog: Catalog) -> List<Text> {
  book.part_ids()
    .filter(part => catalog.vehicles_for(part).is_empty())
    .map(
      part => "{book.parts[part].number} isn't known to fit any vehicle, so it's in a family alone"
    )
}

fn loose_parts_for_kits(book: Book) -> List<Text> {
  var reasons = Map<Int, Text>()
  for id: PartId, kit in book.parts {
    for row in kit.substitutes {
      if not is_loose_for_kit(book, row.part, id) { continue }
      loose = book.parts[row.part].number
      reasons[row.line] = "{loose} is a loose part, so it isn't offered for the kit {kit.number}"
    }
  }

  reasons.keys().sorted().map(line => Sheet.replacements.remark(line, reasons[line]))
}

// A row for years that the replaced part doesn't fit leaves no gap to find. One with no vehicle is
// only unused if that part fits nothing, which has its own query.
fn unused_rows(book: Book, catalog: Catalog) -> List<Text> {
  var used = Set<Int>(), reasons = Map<Int, Text>()
  for needed: PartId, listed in book.parts {
    for row in listed.substitutes {
      span = row.only_on else continue
      if is_loose_for_kit(book, row.part, needed) { continue }
      if catalog.vehicles_for(needed).any(known => known.overlaps(span)) {
        used.add(row.line)
      } else if not reasons.has(row.line) {
        reasons[row.line] = "{listed.number} isn't known to fit {book.span_label(span)}"
      }
    }
  }

  // A "same as" row is used if either of its directions is.
  lines = reasons.keys().filter(line => not used.has(line)).sorted()
  lines.map(line => Sheet.replacements.remark(line, "this row isn't used, since {reasons[line]}"))
}

fn replacement_gaps(book: Book, bands: [Band]) -> List<Text> {
  var gaps = Map<Gap, List<Span>>()
  for band in bands {
    at = band.first_year()
    fits = Set.of(band.parts())
    barred = fitting.ruled_out(book, at)
    for other in fits {
      for row in book.parts[other].substitutes {
        if row.is_followed(book, other, at)
            and not fits.has(row.part)
            and not barred.has(row.part) {
          add_gap(edit gaps, Gap { line: row.line, part: row.part, other }, band.span)
        }
      }
    }
  }

  describe_gaps(book, :replacements, gaps, (part, other) => "{part} isn't offered for {other}")
}

fn kit_gaps(book: Book, bands: [Band]) -> List<Text> {
  in_replacements = Set.of(book.replacements.flat_map(row => [row.part, row.other]))
  var gaps = Map<Gap, List<Span>>()
  for band in bands {
    fits = Set.of(band.parts())

    // An inner kit is fitted wherever the outer one is, whatever its own vehicles are.
    for kit in graph.reachable(band.parts(), part => book.parts[part].contents.keys()) {
      for part, packed in book.parts[kit].contents {
        if fits.has(part) { continue }

        // No row could give a vehicle to a part such as a plain washer, so its own query is enough.
        if book.parts[part].has_own_fits or in_replacements.has(part) {
          add_gap(edit gaps, Gap { line: packed.line, part, other: kit }, band.span)
        }
      }
    }
  }

  describe_gaps(book, :kits, gaps, (part, kit) => "{part} would be fitted with the kit {kit}")
}

fn lookalike_parts(book: Book) -> List<Text> {
  book.lookalikes.map(row => {
    (part, first) = (book.parts[row.part].number, book.parts[row.first_match].number)
    Sheet.parts.remark(row.line, "{part} looks like {first}, but they're kept as two parts")
  })
}

fn add_gap(edit gaps: Map<Gap, List<Span>>, gap: Gap, span: Span) {
  add_span(edit gaps.get_or_insert(gap, []), span)
}

fn describe_gaps(
  book: Book,
  sheet: Sheet,
  gaps: Map<Gap, List<Span>>,
  effect: fn(Str, Str) -> Text,
) -> List<Text> {
  gaps.keys().sorted_by(gap => gap.line).map(gap => {
    what = effect(book.parts[gap.part].number, book.parts[gap.other].number)
    sheet.remark(gap.line, "{what} on {book.spans_label(gaps[gap])}, which its fits leave out")
  })
}
