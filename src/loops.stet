// Finds chains that lead back against a one-way replacement. The usual cause is a copy that's
// listed as the same as both an old part and its replacement. Only the yard knows which row is
// wrong, so the book is refused.
part proofs/loops

import graph
import ./bands { Band, are_bands_of, are_groups_of, holds_throughout }
import ./book { Book, ModelYear, PartId, is_listed_kit }
import ./meaning { can_replace, is_listed_year }
import ./replacements { has_replacement_row, is_loose_for_kit, is_one_way, substitutes_match_rows }
import ./sheets { Refusal, Sheet }

// The replacements that hold in one band. Its nodes are positions in `parts`.
type Links {
  parts: List<PartId>,
  nodes: Map<PartId, Int>,
  lines: Map<(Int, Int), Int>,  // For (a, b), the first line that says a replaces b.
  steps: List<(Int, Int)>,      // The links that a chain may follow, which are the graph's edges.
  replaces: graph.Graph,
}

pub spec fn has_no_way_back(book: Book, at: ModelYear) -> Bool {
  opaque
  every newer: PartId {
    every older: PartId {
      if is_one_way(book, newer, older, at) { not can_replace(book, older, newer, at) }
    }
  }
}

pub spec fn has_no_loops(book: Book) -> Bool {
  every at: ModelYear {
    if is_listed_year(book, at) { has_no_way_back(book, at) }
  }
}

pub fn refuse_loops(book: Book, bands: [Band]) {
  proved require are_bands_of(book, bands), substitutes_match_rows(book)
  claim if succeeds { has_no_loops(book) }

  var mistakes = Map<Int, Text>()
  for done, band in bands {
    invariant every earlier in bands[..done] {
      every at: ModelYear {
        if mistakes.is_empty() and earlier.span.covers(at) { has_no_way_back(book, at) }
      }
    }

    links = links_in(book, band)
    tangles = links.tangles()
    contradicted = links.contradicted(book, tangles)
    proof if contradicted.is_empty() { order_rules_out_loops(book, band, links, tangles) }
    for (newer, older) in contradicted {
      line = links.lines[(newer, older)]
      _ = mistakes.get_or_insert_by(line, () => {
        Sheet.replacements.remark(
          line,
          "{links.number(book, newer)} replaces {links.number(book, older)} one way only, "
            + "but on {book.span_label(band.span)} other rows lead back: "
            + "{links.chain(book, older, newer)}",
        )
      })
    }
  }

  if not mistakes.is_empty() {
    fail Refusal { mistakes: mistakes.keys().sorted().map(line => mistakes[line]) }
  }
}

// Each of the band's parts has a node, and two nodes are linked just if a row says so.
spec fn Links.are_those_of(self, book: Book, band: Band) -> Bool {
  (every group in band.groups {
    every part in group { @nodes.has(part) }
  })
    and every a, newer in @nodes {
      every b, older in @nodes {
        @lines.has((newer, older)) == has_replacement_row(book, a, b, band.first_year())
      }
    }
}

// A link is only left out of the steps if it goes both ways, and gives a loose part for a kit.
spec fn Links.has_every_step(self, book: Book) -> Bool {
  every a, newer in @nodes {
    every b, older in @nodes {
      if @lines.has((newer, older)) and not @steps.has((newer, older)) {
        @lines.has((older, newer)) and is_listed_kit(book, b) and not is_listed_kit(book, a)
      }
    }
  }
}

fn links_in(book: Book, band: Band) -> Links {
  proved require substitutes_match_rows(book)
  claim result.are_those_of(book, band), result.has_every_step(book)

  parts = band.parts()
  var nodes = Map<PartId, Int>(), lines = Map<(Int, Int), Int>()
  for node, part in parts { nodes[part] = node }
  prove every part in parts { nodes.has(part) }
  prove every part, node in nodes { parts.get(node) == part }
  for older, part in parts {
    invariant every a, newer in nodes {
      every node, b in parts {
        lines.has((newer, node))
          == (node < older and has_replacement_row(book, a, b, band.first_year()))
      }
    }

    substitutes = book.parts[part].substitutes
    for done, substitute in substitutes {
      invariant every a, newer in nodes {
        every node, b in parts {
          lines.has((newer, node))
            == if node == older {
              any row in substitutes[..done] { row.part == a and row.holds_on(band.first_year()) }
            } else {
              node < older and has_replacement_row(book, a, b, band.first_year())
            }
        }
      }

      if substitute.holds_on(band.first_year()) and nodes.get(substitute.part) is some(newer) {
        _ = lines.get_or_insert((newer, older), substitute.line)
      }
    }
  }

  // Where a kit and a loose part swap both ways, only the kit for the loose part counts. So a kit
  // may be the same as both an old part and its replacement.
  steps = lines.keys().filter(((newer, older)) => {
    not (is_loose_for_kit(book, parts[newer], parts[older]) and lines.has((older, newer)))
  })

  replaces = graph.Graph.from_edges(parts.size, steps)
    else panic("every link is between two of the band's parts")
  Links { parts, nodes, lines, steps, replaces }
}

spec fn Links.go_down(self, tangles: [u32]) -> Bool {
  every (newer, older) in @steps {
    tangles.get(newer) is some(from) and tangles.get(older) is some(to) and from >= to
  }
}

// Gives each node a number, which it shares with those that it's on a loop with. The graph package
// doesn't prove the order of these numbers, and our proof rests on it, so it's checked here.
fn Links.tangles(self) -> List<u32> {
  claim @go_down(result)

  tangles = @replaces.strongly_connected_components().labels
  for (newer, older) in @steps {
    if tangles[newer] < tangles[older] { panic("no step leads to a higher component") }
  }

  tangles
}

spec fn Links.one_way_links_leave(self, tangles: [u32]) -> Bool {
  every (newer, older), _ in @lines {
    @lines.has((older, newer)) or tangles.get(newer) != tangles.get(older)
  }
}

// Returns one of the one-way links from each tangle that has any. All of them would repeat the
// same loop many times over. For one older part, a row that a chain follows is preferred.
fn Links.contradicted(self, book: Book, tangles: [u32]) -> List<(Int, Int)> {
  claim if result.is_empty() { @one_way_links_leave(tangles) }

  on_loops = @lines.keys()
    .filter(((newer, older)) => tangles[newer] == tangles[older] and not @lines.has((older, newer)))
    .sorted_by(((newer, older)) => (older, is_loose_for_kit(book, @parts[newer], @parts[older])))
  on_loops.group_by(((newer, _)) => tangles[newer]).map((_, links) => links[0])
}

fn Links.chain(self, book: Book, from: Int, to: Int) -> Text {
  path = @replaces.shortest_path(from, node => node == to) else panic("both are on a loop")
  var steps = List<Text>()
  for i in 1..path.size {
    (newer, older) = (path[i - 1], path[i])
    steps.push(
      "{@number(book, newer)} replaces {@number(book, older)} (line {@lines[(newer, older)]})"
    )
  }

  steps.join(" and ")
}

fn Links.number(self, book: Book, node: Int) -> Text { book.parts[@parts[node]].number }
