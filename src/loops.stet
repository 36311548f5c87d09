// Finds chains that lead back against a one-way replacement. The usual cause is a copy that's
// listed as the same as both an old part and its replacement. Only the yard knows which row is
// wrong, so the book is refused.
import graph
import ./bands { Band }
import ./book { Book, PartId }
import ./sheets { Refusal, Sheet }

// The replacements that hold in one band. Its nodes are positions in `parts`.
type Links {
  parts: List<PartId>,
  lines: Map<(Int, Int), Int>,  // For (a, b), the first line that says a replaces b.
  replaces: graph.Graph,
}

pub fn refuse_loops(book: Book, bands: [Band]) {
  var mistakes = Map<Int, Text>()
  for band in bands {
    links = links_in(book, band)
    for (newer, older) in links.contradicted() {
      line = links.lines[(newer, older)]
      _ = mistakes.get_or_insert_by(line, () => {
        Sheet.replacements.remark(
          line,
          "{links.number(book, newer)} replaces {links.number(book, older)} one way only, "
            + "but on {book.span_label(band.span)} other rows lead back: "
            + "{links.chain(book, older, newer)}",
        )
      })
    }
  }

  if not mistakes.is_empty() {
    fail Refusal { mistakes: mistakes.keys().sorted().map(line => mistakes[line]) }
  }
}

fn links_in(book: Book, band: Band) -> Links {
  parts = band.parts()
  var nodes = Map<PartId, Int>(), lines = Map<(Int, Int), Int>()
  for node, part in parts { nodes[part] = node }
  for older, part in parts {
    for substitute in book.parts[part].substitutes {
      if substitute.holds_on(band.first_year()) and nodes.get(substitute.part) is some(newer) {
        _ = lines.get_or_insert((newer, older), substitute.line)
      }
    }
  }

  replaces = graph.Graph.from_edges(parts.size, lines.keys())
    else panic("every link is between two of the band's parts")
  Links { parts, lines, replaces }
}

// Returns one of the one-way links from each tangle that has any. All of them would repeat the
// same loop many times over.
fn Links.contradicted(self) -> List<(Int, Int)> {
  tangles = @replaces.strongly_connected_components().labels
  var found = Map<u32, (Int, Int)>()
  for (newer, older), _ in @lines {
    if tangles[newer] == tangles[older] and not @lines.has((older, newer)) {
      _ = found.get_or_insert(tangles[newer], (newer, older))
    }
  }

  found.values()
}

fn Links.chain(self, book: Book, from: Int, to: Int) -> Text {
  path = @replaces.shortest_path(from, node => node == to) else panic("both are on a loop")
  var steps = List<Text>()
  for i in 1..path.size {
    (newer, older) = (path[i - 1], path[i])
    steps.push(
      "{@number(book, newer)} replaces {@number(book, older)} (line {@lines[(newer, older)]})"
    )
  }

  steps.join(" and ")
}

fn Links.number(self, book: Book, node: Int) -> Text { book.parts[@parts[node]].number }
