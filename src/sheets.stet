// Reads the rows of CSV files, and collects the mistakes in them.
import csv
import unicode

pub table Sheet | header: Str {
  vehicles      | "vehicle,from,to"
  parts         | "part,description"
  fits          | "part,fit,vehicle,from,to"
  replacements  | "part,relation,other,vehicle,from,to"
  kits          | "kit,part,quantity"
  stock         | "part,count"
}

// Any other column is refused, since it might hold a restriction that would go unread.
const ignored_column = "comment"

// CSV allows this, but then two ditto marks make one cell of all the rows between them.
const line_break_message = `a cell runs over more than one line, and a stray " may be the cause`

pub fn Sheet.file_name(self) -> Text { "{@name}.csv" }

pub fn Sheet.layout(self) -> Layout { Layout { file_name: @file_name(), header: @header } }

pub fn Sheet.remark(self, line: Int, message: Str) -> Text { @layout().remark(line, message) }

// A file that's read by rows: one of the book's sheets, or of an earlier run's results.
pub data Layout { file_name: Text, header: Text }

pub fn Layout.remark(self, line: Int, message: Str) -> Text { "{@file_name}:{line}: {message}" }

// The failure for one row.
pub data Mistake { message: Text }

// The failure for a whole folder. Each mistake begins with its file and line.
pub data Refusal { mistakes: List<Text> }

pub type Row { pub readonly line: Int, cells: Map<Text, Text> }

pub fn Row.cell(self, column: Str) -> Str {
  @cells.get(column) else panic("the header was checked for this column")
}

pub fn Row.filled_cell(self, column: Str) -> Str {
  text = @cell(column)
  if text.is_empty() { fail Mistake { message: "the '{column}' cell is empty" } }
  text
}

// Passes each row that isn't blank to `accept`, and returns all the mistakes that were found.
pub fn each_row(sheet: Layout, text: Str, accept: fn(Row) fails Mistake) -> List<Text> {
  var mistakes = List<Text>()
  {
    var reader = csv.named_reader(text, ',')
    if has_line_break(reader.names) { return [sheet.remark(reader.line, line_break_message)] }
    reader.rename_columns(name => unicode.name_key(name))
    check_header(sheet, reader.names) catch e { return [sheet.remark(reader.line, e.message)] }
    while reader.next() {
      {
        if has_line_break(reader.row) { fail Mistake { message: line_break_message } }
        row = tidy_row(reader.line, reader.names, reader.row)
        if row.cells.any((_, cell) => not cell.is_empty()) { accept(row) }
      } catch e {
        mistakes.push(sheet.remark(reader.line, e.message))
      }
    }
  } catch e {
    mistakes.push(sheet.invalid_row(text, e))
  }

  mistakes
}

fn has_line_break(cells: [Text]) -> Bool { cells.any(cell => cell.has('\n') or cell.has('\r')) }

// A stray quote may only make its row invalid some lines further down, so this goes back to find
// where the row starts, and whether it has a line break.
fn Layout.invalid_row(self, text: Str, error: csv.ParseError) -> Text {
  var reader = csv.reader(text, ',')
  while (reader.next() catch _ { false }) and reader.line < error.line {}
  if reader.line < error.line or has_line_break(reader.row) {
    @remark(reader.line, line_break_message)
  } else {
    @remark(error.line, "{error.kind.message()}")
  }
}

fn check_header(sheet: Layout, names: [Text]) {
  found = names.filter(name => name != ignored_column).sorted()
  wanted: List<Text> = sheet.header.split(',').map(name => "{name}").sorted()
  if found != wanted {
    fail Mistake { message: "the columns must be {sheet.header}, and may include {ignored_column}" }
  }
}

// Evens out the spaces that typing leaves in cells.
fn tidy_row(line: Int, names: [Text], cells: [Text]) -> Row {
  var row = Row { line, cells: Map() }
  for at, name in names {
    if name == ignored_column { continue }
    cell = unicode.words(cells[at]).join(" ")
    if cell.char_list().any(c => c.is_unsafe_to_print()) {
      fail Mistake { message: "the '{name}' cell has a control character" }
    }

    row.cells[name] = cell
  }

  row
}
