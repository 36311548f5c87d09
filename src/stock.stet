// Carries the stock counts over. Kits stay whole, so nothing here looks at their contents.
import ./book { Book, Counted }

// The counts are i128s, so that no sum of rows can overflow.
pub fn on_hand(book: Book) -> List<i128> {
  claim result.size == book.parts.size

  // Each part has just what was counted under its own number, whatever kits hold it.
  claim every at in 0..result.size { result[at] == counted(book.stock, at) }

  // No piece is lost, and none is counted twice.
  claim result.sum() == book.stock.sum(row => row.count)

  var counts = List.filled(book.parts.size, i128(0))
  for row in book.stock { counts[Int(row.part)] += row.count }
  counts
}

spec fn counted(rows: [Counted], part: Int) -> Int {
  rows.sum(row => if Int(row.part) == part { row.count } else { 0 })
}
