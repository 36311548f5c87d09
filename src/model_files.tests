// Writes out the model's answers, as the text that each file and the summary should have.
import ./model { Answers, Model, Scope, Slot, all_parts, part_count }

// A family is known by its position in `families`. `answers` has an entry for each slot.
pub type Expected {
  pub readonly book: Model,
  slots: List<Slot>,
  answers: List<Answers>,
  pub readonly families: List<List<Int>>,
  pub codes: List<Int>,
}

pub fn Expected.of(take book: Model) -> Expected {
  slots = book.slots()
  answers = slots.map(slot => book.answers(slot))
  var families = List<List<Int>>()
  for part in all_parts().sorted_by(part => book.depth_of(part)) {
    families.push_unique(all_parts().filter(other => book.are_family(part, other, answers)))
  }

  Expected { book, slots, answers, families, codes: List.filled_by(families.size, at => at + 1) }
}

pub fn Expected.files(self) -> Map<Text, Text> {
  var members = "family,kind,part,description\n", vehicles = "family,vehicle,from,to\n"
  var contents = "kit_family,content_family,quantity\n", stock = "family,part,count\n"
  for family in @in_order() {
    parts = @families[family]
    for part in parts {
      kind = if @book.is_kit(part) { "kit" } else { "loose" }
      members.add("{@code(family)},{kind},P{part},{model.description_of(part)}\n")
      stock.add("{@code(family)},P{part},{@book.count_of(part)}\n")
    }

    for run in @runs_where((can, _) => can[parts[0]][parts[0]]) {
      vehicles.add("{@code(family)},{run.cells()}\n")
    }

    for inner in @in_order() {
      quantity = @quantities_in(family)[inner]
      if quantity > 0 { contents.add("{@code(family)},{@code(inner)},{quantity}\n") }
    }
  }

  Map<Text, Text>.of_pairs([
    ("families.csv", members),
    ("family_vehicles.csv", vehicles),
    ("kit_contents.csv", contents),
    ("opening_stock.csv", stock),
    ("mechanics_list.txt", @mechanics_list()),
    ("queries.txt", @queries().join("")),
  ])
}

pub fn Expected.summary(self) -> Text {
  """
    Parts:          {part_count}
    Families:       {@families.size}
    Opening stock:  {@book.stock.sum(row => row.1)}
    Queries:        {@queries().size}
    """
}

pub fn spelled(code: Int) -> Text { "F{"{code}".pad_start(4, '0')}" }

fn Expected.code(self, family: Int) -> Text { spelled(@codes[family]) }

pub fn Expected.in_order(self) -> List<Int> {
  @codes.sorted().filter_map(code => @codes.find(code))
}

pub fn Expected.slots_of(self, family: Int) -> List<Slot> {
  part = @families[family][0]
  var fitted = List<Slot>()
  for at, slot in @slots {
    if @answers[at][part][part] { fitted.push(slot) }
  }

  fitted
}

// How many pieces of each family are in one of this family's kits.
pub fn Expected.quantities_in(self, family: Int) -> List<Int> {
  @families.map(inner => @book.amount_like(@families[family][0], inner[0], @answers))
}

fn Expected.stock_of(self, family: Int) -> Int {
  @families[family].sum(part => @book.count_of(part))
}

// The longest runs of years that pass a test.
fn Expected.runs_where(self, passes: fn(Answers, Slot) -> Bool) -> List<Scope> {
  var runs = List<Scope>()
  for at, slot in @slots {
    if not passes(@answers[at], slot) { continue }
    if runs.last() is some(run) and run.has(Slot { ..slot, year: slot.year - 1 }) {
      runs[runs.size - 1].to = slot.year
    } else {
      runs.push(Scope { vehicle: slot.vehicle, from: slot.year, to: slot.year })
    }
  }

  runs
}

pub fn label(runs: [Scope]) -> Text {
  runs
    .map(run => "V{run.vehicle} {run.from}{if run.to > run.from { "-{run.to}" } else { "" }}")
    .join(", ")
}

fn Expected.mechanics_list(self) -> Text {
  var list = """
    MECHANIC'S LIST
    Parts of one family swap freely. These are the other ways to get a job done.
    Use a substitute only on the vehicles shown. Stock is as it was at the opening count.

    """

  for needed in @in_order() {
    var in_stock = "", out_of_stock = ""
    for source in @in_order() {
      if source == needed { continue }
      advice = @advice_to_fit(source, needed) + @advice_to_open(source, needed)
      if @stock_of(source) > 0 { in_stock.add(advice) } else { out_of_stock.add(advice) }
    }

    options = in_stock + out_of_stock
    if not options.is_empty() { list.add("\nNeed {@describe(needed)}\n{options}") }
  }

  list
}

fn Expected.advice_to_fit(self, source: Int, needed: Int) -> Text {
  (a, b) = (@families[source][0], @families[needed][0])
  if not @answers.any(can => can[a][b]) { return "" }

  one_way = @runs_where((can, _) => can[a][b] and not can[b][a])
  either_way = @runs_where((can, _) => can[a][b] and can[b][a])
  var advice = "  Fit {@describe(source)}\n"
  if not one_way.is_empty() { advice.add("    one way only: {label(one_way)}\n") }
  if not either_way.is_empty() { advice.add("    either way: {label(either_way)}\n") }
  if @book.is_kit(b) and @quantities_in(source) != @quantities_in(needed) {
    advice.add("    the kits' contents differ, so check that it has what the job needs\n")
  }

  if @book.is_kit(a) and not @book.is_kit(b) and @quantities_in(source)[needed] == 0 {
    advice.add("    the kit doesn't list this part, so check that it has what the job needs\n")
  }

  is_packed = all_parts().any(kit => {
    @book.count_of(kit) > 0 and @book.parts_inside(kit).any(part => @families[source].has(part))
  })

  if is_packed { advice.add("    also packed in kits: see {@code(source)}\n") }
  advice
}

fn Expected.advice_to_open(self, source: Int, needed: Int) -> Text {
  quantity = @quantities_in(source)[needed]
  if quantity == 0 { return "" }
  "  Open {@describe(source)}\n"
    + "    each holds {quantity}: book the kit out, and all its contents in\n"
}

fn Expected.describe(self, family: Int) -> Text {
  parts = @families[family]
  var text = "{@code(family)}: {parts.map(part => "P{part}").join(" or ")}"
  if @book.is_kit(parts[0]) { text = "kit {text}" }
  description = model.description_of(parts[0])
  if not description.is_empty() { text.add(" ({description})") }
  "{text}, {@stock_of(family)} in stock"
}

// A query about some years of a row. A sheet's first row is on line 2.
data Gap { line: Int, effect: Text, runs: List<Scope> }

fn Expected.queries(self) -> List<Text> {
  var queries = all_parts()
    .filter(part => not @answers.any(can => can[part][part]))
    .map(part => "P{part} isn't known to fit any vehicle, so it's in a family alone\n")

  var replacement_gaps = List<Gap>(), kit_gaps = List<Gap>()
  for at, link in @book.links {
    for (a, b) in link.directions() {
      if @book.is_kit(b) and not @book.is_kit(a) {
        remark = "P{a} is a loose part, so it isn't offered for the kit P{b}"
        queries.push("replacements.csv:{at + 2}: {remark}\n")
        continue
      }

      runs = @runs_where((can, slot) => {
        link.holds_on(slot) and can[b][b] and not can[a][a] and not @book.is_barred(a, slot)
      })

      replacement_gaps.push(Gap { line: at + 2, effect: "P{a} isn't offered for P{b}", runs })
    }
  }

  for at, holding in @book.holdings {
    (kit, part) = (holding.kit, holding.part)
    if @book.is_plain(part) { continue }
    runs = @runs_where((can, _) => @book.is_fitted(kit, can) and not can[part][part])
    kit_gaps.push(Gap { line: at + 2, effect: "P{part} would be fitted with the kit P{kit}", runs })
  }

  queries
    + @unused_rows()
    + worded("replacements.csv", replacement_gaps)
    + worded("kits.csv", kit_gaps)
}

fn Expected.unused_rows(self) -> List<Text> {
  var queries = List<Text>()
  for at, link in @book.links {
    scope = link.scope else continue
    replaced = link.directions()
      .filter(((a, b)) => @book.is_kit(a) or not @book.is_kit(b))
      .map(((_, b)) => b)
    first = replaced.min() else continue
    if @runs_where((can, slot) => scope.has(slot) and replaced.any(b => can[b][b])).is_empty() {
      remark = "this row isn't used, since P{first} isn't known to fit {label([scope])}"
      queries.push("replacements.csv:{at + 2}: {remark}\n")
    }
  }

  queries
}

fn worded(file: Str, gaps: [Gap]) -> List<Text> {
  gaps
    .filter(gap => not gap.runs.is_empty())
    .sorted_by(gap => (gap.line, gap.runs[0].vehicle, gap.runs[0].from))
    .map(gap => "{file}:{gap.line}: {gap.effect} on {label(gap.runs)}, which its fits leave out\n")
}
