// Returns the rows of a stock sheet, followed by its mistakes.
fn outcome(text: Str) -> List<Text> {
  var rows = List<Text>()
  mistakes = each_row(Sheet.stock.layout(), text, row => {
    rows.push("{row.line} {row.filled_cell("part")}={row.cell("count")}")
  })

  rows + mistakes
}

test "a spreadsheet's export is read whatever its column order, case and spacing" {
  text = "\u{feff}Count,Comment, Part\r\n 3,top shelf,\"A \t\u{a0}1\"\r\n,,\r\n\r\n4,,B\r\n"
  expect outcome(text) == ["2 A 1=3", "5 B=4"]
}

test "a missing or unknown column is refused" {
  expect outcome(each("", "part\n", "part,count,in kit\n", "part,count,\n", "\"count,part\"\n"))
    == ["stock.csv:1: the columns must be part,count, and may include comment"]
}

test "a wrong header below blank lines is reported at its own line" {
  expect outcome("\n\r\npart,amount\n")
    == ["stock.csv:3: the columns must be part,count, and may include comment"]
}

test "every row's mistake is reported" {
  expect outcome("part,count\n,1\nA,2\nB\u{1b},3\n") == [
    "3 A=2",
    "stock.csv:2: the 'part' cell is empty",
    "stock.csv:4: the 'part' cell has a control character",
  ]
}

test "broken CSV is reported with its line" {
  expect outcome("part,count\nA,1\n\"B,2\n") == ["2 A=1", "stock.csv:3: a quote isn't closed"]
}

test "a CR with no LF isn't blamed on a quote in the row above" {
  expect outcome("part,count\nA,1\n\n{each("\rB,2", "B\r,2", "B,2\r", "\r")}")
    == ["2 A=1", "stock.csv:4: a CR isn't followed by an LF"]
}

const line_break = "a cell runs over more than one line, and a stray \" may be the cause"

test "ditto marks don't hide the rows between them" {
  ending = each("\n", "\r\n")
  rows: List<Text> = ["part,count,comment", `OLD,3,"`, `NEW,4,"`, "COPY,5,"]
  expect outcome(rows.join(ending)) == ["4 COPY=5", "stock.csv:2: {line_break}"]
}

test "a line break is refused in any cell, even where a spreadsheet wrote it" {
  cell = "\"top{each("\n", "\r\n", "\r")}shelf\""
  row = each("{cell},3,", "A,{cell},", "A,3,{cell}", ",,{cell}")
  expect outcome("part,count,comment\n{row}\n") == ["stock.csv:2: {line_break}"]
  expect outcome("\npart,count,\"comment\n\"\nA,3,\n") == ["stock.csv:2: {line_break}"]
}

test "a stray quote is reported where its row starts, though the CSV breaks further down" {
  below = each(`C,4,"top, left"`, `C,4,12" bin`, `C,4,",more`)
  expect outcome("part,count,comment\nA,1,\n\nB,3,\"\nD,2,\n{below}\n")
    == ["2 A=1", "stock.csv:4: {line_break}"]
  expect outcome("part,count,\"\n{below}\n") == ["stock.csv:1: {line_break}"]
}

// What someone might type in a comment, and whether it's a whole cell on one line.
table Comment    | typed: Str    | is_whole: Bool {
  empty          | ""            | true
  plain          | "top shelf"   | true
  with_comma     | `"top, left"` | true
  with_quote     | `"12"" bin"`  | true
  ditto          | `"`           | false
  opened         | `"top`        | false
  closed         | `shelf"`      | false
  ditto_and_more | `",left`      | false
  broken_by_lf   | "\"a\nb\""    | false
  broken_by_cr   | "\"a\rb\""    | false
}

test "each line is read as a row of its own, or the first that isn't one is reported" (
  sheet: Sheet,
  comments: List<Comment>,
  is_windows: Bool,
) {
  ending = if is_windows { "\r\n" } else { "\n" }
  cells = "x,".repeat(sheet.header.split(',').count())
  var text = "{sheet.header},comment{ending}"
  for comment in comments { text.add("{cells}{comment.typed}{ending}") }

  var lines_read = List<Int>()
  mistakes = each_row(sheet.layout(), text, row => lines_read.push(row.line))
  if comments.find_where(comment => not comment.is_whole) is some(at) {
    expect mistakes.first() is some(first) and first.starts_with("{sheet.file_name()}:{at + 2}: ")
  } else {
    expect mistakes.is_empty()
    expect lines_read == List.filled_by(comments.size, at => at + 2)
  }
}
