// Finds chains that lead back against a one-way replacement. The usual cause is a copy that's
// listed as the same as both an old part and its replacement. Only the yard knows which row is
// wrong, so the book is refused.
part proofs/loops

import graph
import ./bands { Band, are_bands_of, are_groups_of, holds_throughout }
import ./book { Book, PartId }
import ./meaning { can_replace, is_listed_year }
import ./replacements {
  counts_in_loops, has_replacement_row, is_loose_for_kit, is_one_way, substitutes_match_rows,
}
import ./sheets { Refusal, Sheet }
import ./spans { ModelYear }

// The rows that hold in one band, as links between nodes. A node is a position in `parts`.
type Links {
  parts: List<PartId>,
  nodes: Map<PartId, Int>,
  lines: Map<(Int, Int), Int>,  // For (a, b), the first line that says a replaces b.
}

pub spec fn has_no_way_back(book: Book, at: ModelYear) -> Bool {
  opaque
  every newer: PartId {
    every older: PartId {
      if is_one_way(book, newer, older, at) { not can_replace(book, older, newer, at) }
    }
  }
}

pub spec fn has_no_loops(book: Book) -> Bool {
  every at: ModelYear {
    if is_listed_year(book, at) { has_no_way_back(book, at) }
  }
}

pub fn refuse_loops(book: Book, bands: [Band]) {
  proved require are_bands_of(book, bands), substitutes_match_rows(book)
  claim if succeeds { has_no_loops(book) }

  var mistakes = Map<Int, Text>()
  for done, band in bands {
    invariant every earlier in bands[..done] {
      every at: ModelYear {
        if mistakes.is_empty() and earlier.span.covers(at) { has_no_way_back(book, at) }
      }
    }

    links = links_in(book, band)
    routes = links.routes(book)
    tangles = links.tangles(book, band, routes)
    contradicted = links.contradicted(book, tangles)
    proof if contradicted.is_empty() { order_rules_out_loops(book, band, links, tangles) }
    for (newer, older) in contradicted {
      line = links.lines[(newer, older)]
      _ = mistakes.get_or_insert_by(line, () => {
        Sheet.replacements.remark(
          line,
          "{links.number(book, newer)} replaces {links.number(book, older)} one way only, "
            + "but on {book.span_label(band.span)} other rows lead back: "
            + "{links.chain(book, routes, older, newer)}",
        )
      })
    }
  }

  if not mistakes.is_empty() {
    fail Refusal { mistakes: mistakes.keys().sorted().map(line => mistakes[line]) }
  }
}

// Each of the band's parts has a node, and two nodes are linked just if a row says so.
spec fn Links.are_those_of(self, book: Book, band: Band) -> Bool {
  (every group in band.groups {
    every part in group { @nodes.has(part) }
  })
    and (every part, node in @nodes { @parts.get(node) == part })
    and every a, newer in @nodes {
      every b, older in @nodes {
        @lines.has((newer, older)) == has_replacement_row(book, a, b, band.first_year())
      }
    }
}

fn links_in(book: Book, band: Band) -> Links {
  proved require substitutes_match_rows(book)
  claim result.are_those_of(book, band)

  parts = band.parts()
  var nodes = Map<PartId, Int>(), lines = Map<(Int, Int), Int>()
  for node, part in parts { nodes[part] = node }
  prove every part in parts { nodes.has(part) }
  prove every part, node in nodes { parts.get(node) == part }
  for older, part in parts {
    invariant every a, newer in nodes {
      every node, b in parts {
        lines.has((newer, node))
          == (node < older and has_replacement_row(book, a, b, band.first_year()))
      }
    }

    substitutes = book.parts[part].substitutes
    for done, substitute in substitutes {
      invariant every a, newer in nodes {
        every node, b in parts {
          lines.has((newer, node))
            == if node == older {
              any row in substitutes[..done] { row.part == a and row.holds_on(band.first_year()) }
            } else {
              node < older and has_replacement_row(book, a, b, band.first_year())
            }
        }
      }

      if substitute.holds_on(band.first_year()) and nodes.get(substitute.part) is some(newer) {
        _ = lines.get_or_insert((newer, older), substitute.line)
      }
    }
  }

  Links { parts, nodes, lines }
}

// Whether the link is one that `counts_in_loops`.
fn Links.counts(self, book: Book, newer: Int, older: Int) -> Bool {
  not is_loose_for_kit(book, @parts[newer], @parts[older]) or not @lines.has((older, newer))
}

// The graph of the links that count.
fn Links.routes(self, book: Book) -> graph.Graph {
  edges = @lines.keys().filter(((newer, older)) => @counts(book, newer, older))
  graph.Graph.from_edges(@parts.size, edges)
    else panic("every link is between two of the band's parts")
}

// No row that counts leads to a higher number.
spec fn Links.go_down(self, book: Book, band: Band, tangles: [u32]) -> Bool {
  every a, newer in @nodes {
    every b, older in @nodes {
      if counts_in_loops(book, a, b, band.first_year()) {
        tangles.get(newer) is some(from) and tangles.get(older) is some(to) and from >= to
      }
    }
  }
}

// Gives each node a number, which it shares with those that it's on a loop with. The graph package
// doesn't prove the order of these numbers, and our proof rests on it, so it's checked here.
fn Links.tangles(self, book: Book, band: Band, routes: graph.Graph) -> List<u32> {
  proved require @are_those_of(book, band)
  claim @go_down(book, band, result)

  tangles = routes.strongly_connected_components().labels
  for (newer, older), _ in @lines {
    if tangles[newer] < tangles[older] and @counts(book, newer, older) {
      panic("no link that counts leads to a higher component")
    }
  }

  tangles
}

spec fn Links.one_way_links_leave(self, tangles: [u32]) -> Bool {
  every (newer, older), _ in @lines {
    @lines.has((older, newer)) or tangles.get(newer) != tangles.get(older)
  }
}

// Returns one of the one-way links from each tangle that has any. All of them would repeat the
// same loop many times over. For one older part, a row that a chain follows is preferred.
fn Links.contradicted(self, book: Book, tangles: [u32]) -> List<(Int, Int)> {
  claim if result.is_empty() { @one_way_links_leave(tangles) }

  on_loops = @lines.keys()
    .filter(((newer, older)) => tangles[newer] == tangles[older] and not @lines.has((older, newer)))
    .sorted_by(((newer, older)) => (older, is_loose_for_kit(book, @parts[newer], @parts[older])))
  on_loops.group_by(((newer, _)) => tangles[newer]).map((_, links) => links[0])
}

fn Links.chain(self, book: Book, routes: graph.Graph, from: Int, to: Int) -> Text {
  path = routes.shortest_path(from, node => node == to) else panic("both are on a loop")
  var clauses = List<Text>()
  for i in 1..path.size {
    (newer, older) = (path[i - 1], path[i])
    clauses.push(
      "{@number(book, newer)} replaces {@number(book, older)} (line {@lines[(newer, older)]})"
    )
  }

  clauses.join(" and ")
}

fn Links.number(self, book: Book, node: Int) -> Text { book.parts[@parts[node]].number }
