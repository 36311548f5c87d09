// Carries the stock counts over. Kits stay whole, so nothing here looks at their contents.
import ./book { Book, Counted, PartId }
import ./families { Family, lists_each_part_once, times_listed }

// The counts are i128s, so that no sum of rows can overflow.
pub fn on_hand(book: Book) -> List<i128> {
  claim are_counts_of(book, result)
  claim every row in book.stock { Int(row.part) < book.parts.size }

  // No piece is lost, and none is counted twice.
  claim result.sum() == book.stock.sum(row => row.count)

  var counts = List.filled(book.parts.size, i128(0))
  for row in book.stock { counts[Int(row.part)] += row.count }
  counts
}

// Each part has just what was counted under its own number, whatever kits hold it.
pub spec fn are_counts_of(book: Book, counts: [i128]) -> Bool {
  counts.size == book.parts.size
    and every at in 0..counts.size { counts[at] == counted(book.stock, at) }
}

spec fn counted(rows: [Counted], part: Int) -> Int {
  rows.sum(row => if Int(row.part) == part { row.count } else { 0 })
}

pub spec fn total_of(parts: [PartId], counts: [i128]) -> Int {
  parts.sum(part => counts.get(Int(part)) else 0)
}

pub proof fn families_have_it_all(book: Book, families: [Family], counts: [i128]) {
  require lists_each_part_once(book, families), are_counts_of(book, counts)
  require every row in book.stock { Int(row.part) < book.parts.size }
  claim families.sum(family => total_of(family.parts, counts)) == book.stock.sum(row => row.count)

  prove every family in families {
    total_of(family.parts, counts) == book.stock.sum(row => share_of(row, family.parts))
  } by {
    total_by_rows(book, family.parts, counts)
  }

  prove every row in book.stock {
    row.count == families.sum(family => share_of(row, family.parts))
  } by {
    shares_add_up(families, row)
  }

  sum_by_rows_or_columns(
    families,
    book.stock,
    (family, row) => share_of(row, family.parts),
    family => total_of(family.parts, counts),
    row => row.count,
  )
}

spec fn share_of(row: Counted, parts: [PartId]) -> Int {
  parts.sum(part => if part == row.part { row.count } else { 0 })
}

proof fn share_is_a_multiple(row: Counted, parts: [PartId]) {
  about share_of
  claim share_of(row, parts) == row.count * parts.count_of(row.part)

  if parts.last() is some(last) {
    earlier = parts[..parts.size - 1]
    share_is_a_multiple(row, earlier)
  }
}

proof fn shares_add_up(families: [Family], row: Counted) {
  claim families.sum(family => share_of(row, family.parts))
    == row.count * times_listed(families, row.part)
}

proof fn total_by_rows(book: Book, parts: [PartId], counts: [i128]) {
  require are_counts_of(book, counts), every row in book.stock { Int(row.part) < book.parts.size }
  claim total_of(parts, counts) == book.stock.sum(row => share_of(row, parts))

  sum_by_rows_or_columns(
    parts,
    book.stock,
    (part, row) => if part == row.part { row.count } else { 0 },
    part => counted(book.stock, Int(part)),
    row => share_of(row, parts),
  )
}
