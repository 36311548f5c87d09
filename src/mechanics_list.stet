// Words the list that a mechanic looks in when the part that's needed isn't on the shelf.
import graph
import ./book { Book }
import ./codes { Codes, code_label, in_code_order }
import ./families { Catalog, FamilyId }
import ./spans { Span }
import ./substitutions { Substitution, Substitutions }

const heading = """
  MECHANIC'S LIST
  Parts of one family swap freely. These are the other ways to get a job done.
  Use a substitute only on the vehicles shown. Stock is as it was at the opening count.
  """

// What's needed to describe a family.
type Describer {
  book: read Book,
  catalog: read Catalog,
  codes: read Codes,
  stock: SideTable<FamilyId, i128>,
  packed: Set<FamilyId>,
}

// One way to meet a need, from the stock of `source`.
data Option { source: FamilyId, text: Text }

pub fn mechanics_list(
  book: Book,
  catalog: Catalog,
  codes: Codes,
  substitutions: Substitutions,
  on_hand: [i128],
) -> Text {
  stock = SideTable<FamilyId, i128>.filled_by(
    catalog.families,
    family => family.parts.sum(part => on_hand[Int(part)]),
  )
  describer = Describer { book, catalog, codes, stock, packed: packed_families(catalog, stock) }

  var options = SideTable<FamilyId, List<Option>>.filled(catalog.families, [])
  for id: FamilyId, family in catalog.families {
    for source, substitution in substitutions[id] {
      options[id].push(Option { source, text: describer.advice_to_fit(source, id, substitution) })
    }

    for content in family.contents {
      text = describer.advice_to_open(id, content.quantity)
      options[content.family].push(Option { source: id, text })
    }
  }

  var list = "{heading}\n"
  for id in in_code_order(catalog, codes) {
    if options[id].is_empty() { continue }
    list.add("\nNeed {describer.describe(id)}\n")
    options[id].sort_by(option => (describer.stock[option.source] == 0, codes[option.source]))
    for option in options[id] { list.add(option.text) }
  }

  list
}

// The families with a part inside a kit that's in stock, at any depth.
fn packed_families(catalog: Catalog, stock: SideTable<FamilyId, i128>) -> Set<FamilyId> {
  var held = List<FamilyId>()
  for id: FamilyId, family in catalog.families {
    if stock[id] > 0 { held += family.contents.map(content => content.family) }
  }

  graph.reachable(held, id => catalog.families[id].contents.map(content => content.family))
}

fn Describer.advice_to_fit(
  self,
  source: FamilyId,
  needed: FamilyId,
  substitution: Substitution,
) -> Text {
  var text = "  Fit {@describe(source)}\n"
  text.add(@vehicle_line("one way only", substitution.one_way))
  text.add(@vehicle_line("either way", substitution.either_way))
  if @doubt_about(source, needed) is some(doubt) {
    text.add("    {doubt}, so check that it has what the job needs\n")
  }

  if @packed.has(source) {
    text.add("    also packed in kits: see {code_label(@codes[source])}\n")
  }

  text
}

// A row can give a kit for anything, so its contents are compared with what's needed.
fn Describer.doubt_about(self, source: FamilyId, needed: FamilyId) -> Text? {
  held = @catalog.families[source].contents
  wanted = @catalog.families[needed].contents
  if held == wanted { return none }
  if not wanted.is_empty() { return "the kits' contents differ" }
  if held.any(content => content.family == needed) { return none }
  "the kit doesn't list this part"
}

fn Describer.advice_to_open(self, kit: FamilyId, quantity: i128) -> Text {
  "  Open {@describe(kit)}\n    each holds {quantity}: book the kit out, and all its contents in\n"
}

fn Describer.vehicle_line(self, way: Str, spans: [Span]) -> Text {
  if spans.is_empty() { "" } else { "    {way}: {@book.spans_label(spans)}\n" }
}

fn Describer.describe(self, id: FamilyId) -> Text {
  parts = @catalog.families[id].parts
  first = @book.parts[parts[0]]
  kind = if first.is_kit() { "kit " } else { "" }
  numbers = parts.map(part => "{@book.parts[part].number}").join(" or ")
  description = if first.description.is_empty() { "" } else { " ({first.description})" }
  "{kind}{code_label(@codes[id])}: {numbers}{description}, {@stock[id]} in stock"
}
