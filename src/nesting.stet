// Measures how deeply kits are packed in each other, and refuses one that's inside itself.
import graph
import ./book { Book, PartId }
import ./sheets { Refusal, Sheet }

// Sets each part's `depth`.
pub fn measure_kit_depths(edit book: Book) {
  holds = graph.Graph.of(book.parts, (edges, part) => {
    for inner, _ in part.contents { edges.add(Int(inner)) }
  })

  innermost_first = holds.reverse_toposort() catch cycle {
    fail Refusal { mistakes: [kit_inside_itself(book, cycle)] }
  }

  for at in innermost_first {
    depths = book.parts[at].contents.map((inner, _) => book.parts[inner].depth)
    if depths.max() is some(deepest) { book.parts[at].depth = deepest + 1 }
  }
}

fn kit_inside_itself(book: Book, cycle: graph.Cycle) -> Text {
  ring = (cycle.nodes + [cycle.nodes[0]]).map(node => PartId.at(book.parts, node))
  numbers = ring.map(part => "{book.parts[part].number}")
  line = book.parts[ring[0]].contents[ring[1]].line
  Sheet.kits.remark(line, "a kit can't be inside itself: {numbers.join(" holds ")}")
}
