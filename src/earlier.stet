// Turns the text of an earlier run's CSV files into an Inventory, or refuses them with a list of
// their mistakes.
import unicode
import ./cells { years_in }
import ./codes { Code, code_label }
import ./exports { Export }
import ./inventory { Coded, Inventory, Stocked, has_no_retired_in_use }
import ./sheets { Mistake, Refusal, Row }

// The inventory so far. `uncounted` has the parts that opening_stock.csv has yet to list.
type Draft {
  inventory: Inventory = Inventory {},
  part_lines: Map<Text, Int> = Map(),
  uncounted: Set<Text> = Set(),
}
  claim has_no_retired_in_use(@inventory)

// A file that isn't in `texts` has no rows.
pub fn read_earlier(texts: Map<Export, Text>) -> Inventory {
  claim if succeeds { has_no_retired_in_use(result) }

  var draft = Draft {}

  // families.csv comes first, since one mistake there would be echoed by the other files.
  draft.add_files([:families], texts)
  draft.add_files([:family_vehicles, :kit_contents, :opening_stock, :retired], texts)
  draft.refuse_missing_rows()
  draft.inventory
}

fn Draft.add_files(edit self, chosen: [Export], texts: Map<Export, Text>) {
  proved require @inventory.retired.is_empty()
  proved require not (chosen.has(:families) and chosen.has(:retired))
  claim chosen.has(:retired) or @inventory.retired.is_empty()

  var mistakes = List<Text>()
  for file in chosen {
    invariant chosen.has(:retired) or @inventory.retired.is_empty()

    text = texts.get(file) else continue
    mistakes += sheets.each_row(file.layout(), text, row => @add_row(file, row))
  }

  if not mistakes.is_empty() { fail Refusal { mistakes } }
}

fn Draft.add_row(edit self, file: Export, row: Row) {
  proved require file != :families or @inventory.retired.is_empty()
  claim file == :retired or identical(@inventory.retired, old @inventory.retired)

  match file {
    :families => @add_part(row)
    :family_vehicles => @add_years(row)
    :kit_contents => @add_content(row)
    :opening_stock => @add_count(row)
    :retired => @add_retired(row)
  }
}

fn Draft.add_part(edit self, row: Row) {
  proved require @inventory.retired.is_empty()

  code = parse_code(row.filled_cell("family"))
  is_kit = match row.cell("kind").lower_ascii() {
    "loose" => false
    "kit" => true
    else => fail Mistake { message: "the kind must be 'loose' or 'kit'" }
  }

  number = row.filled_cell("part")
  key = unicode.name_key(number)
  if @inventory.parts.has(key) { fail Mistake { message: "part '{number}' is listed twice" } }
  if @inventory.families.get_or_insert(code, Coded { is_kit }).is_kit != is_kit {
    fail Mistake { message: "{code_label(code)} has both a loose part and a kit" }
  }

  @inventory.parts[key] = Stocked { number, code, count: 0 }
  @part_lines[key] = row.line
  @uncounted.add(key)
}

fn Draft.add_years(edit self, row: Row) {
  code = @live_code_in(row, "family")
  @inventory.families[code].add_years(row.filled_cell("vehicle"), years_in(row))
}

fn Draft.add_content(edit self, row: Row) {
  kit = @live_code_in(row, "kit_family")
  content = @live_code_in(row, "content_family")
  quantity = parse_total(row.filled_cell("quantity"))
  if quantity == 0 { fail Mistake { message: "the quantity must be at least 1" } }
  edit family = @inventory.families[kit]
  if not family.is_kit {
    fail Mistake { message: "{code_label(kit)} is loose in families.csv" }
  }

  if family.contents.has(content) {
    fail Mistake { message: "{code_label(content)} is listed twice in {code_label(kit)}" }
  }

  family.contents[content] = quantity
}

fn Draft.add_count(edit self, row: Row) {
  code = parse_code(row.filled_cell("family"))
  number = row.filled_cell("part")
  count = parse_total(row.filled_cell("count"))
  key = unicode.name_key(number)
  edit part = @inventory.parts.get(key)
    else fail Mistake { message: "part '{number}' isn't in families.csv" }
  if not @uncounted.has(key) { fail Mistake { message: "part '{number}' is listed twice" } }
  if part.code != code {
    fail Mistake { message: "part '{number}' is under {code_label(part.code)} in families.csv" }
  }

  part.count = count
  _ = @uncounted.swap_remove(key)
}

fn Draft.add_retired(edit self, row: Row) {
  code = parse_code(row.filled_cell("family"))
  if @inventory.families.has(code) {
    fail Mistake { message: "{code_label(code)} is retired, but is still in families.csv" }
  }

  @inventory.retired.add(code)
}

// A family may have no vehicles, but every part has a count and every kit has contents.
fn Draft.refuse_missing_rows(self) {
  var mistakes = List<Text>()
  layout = Export.families.layout()
  for key, line in @part_lines {
    part = @inventory.parts[key]
    if @uncounted.has(key) {
      mistakes.push(layout.remark(line, "part '{part.number}' isn't in opening_stock.csv"))
    }

    family = @inventory.families[part.code]
    if family.is_kit and family.contents.is_empty() {
      mistakes.push(layout.remark(line, "kit {code_label(part.code)} isn't in kit_contents.csv"))
    }
  }

  if not mistakes.is_empty() { fail Refusal { mistakes } }
}

fn Draft.live_code_in(self, row: Row, column: Str) -> Code {
  code = parse_code(row.filled_cell(column))
  if @inventory.families.has(code) { return code }
  fail Mistake { message: "{code_label(code)} isn't in families.csv" }
}

// A code has one spelling, apart from its case, so F1 can't pass for F0001.
fn parse_code(cell: Str) -> Code {
  label = cell.upper_ascii()
  if label.trim_prefix("F").parse_digits(10) is some(number)
      and Code.of(number) is some(code)
      and code_label(code) == label {
    return code
  }

  fail Mistake { message: "'{cell}' isn't a family's code, such as F0001" }
}

// A run writes sums of the book's numbers, so these can be larger than any that a book may have.
fn parse_total(cell: Str) -> i128 {
  mistake = Mistake { message: "'{cell}' isn't a whole number from 0 to {i128.max_value()}" }
  if not cell.bytes.all(byte => byte.is_digit()) { fail mistake }
  i128.parse(cell) catch _ { fail mistake }
}
