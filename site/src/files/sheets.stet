// The four CSV files that hold a college's records, and how to read their rows.
import csv
import json { Json }
import unicode

pub table Sheet | title: Str     | header: Str {
  transcripts   | "Transcripts"  | "student,name,major,college,course,title,subject,credits,grade"
  equivalences  | "Equivalences" | "college,course,counts as"
  requirements  | "Requirements" | "major,requirement,needs,courses"
  catalog       | "Catalog"      | "course,title,subject"
}

pub fn Sheet.file_name(self) -> Text { "{@name}.csv" }
pub fn Sheet.columns(self) -> List<Text> { @header.split(',').map(name => Text(name)) }

// The text of each file.
pub data Sheets { transcripts: Text, equivalences: Text, requirements: Text, catalog: Text }
pub Sheets is Json

pub fn Sheets.text_of(self, sheet: Sheet) -> edit Text {
  match sheet {
    :transcripts => @transcripts
    :equivalences => @equivalences
    :requirements => @requirements
    :catalog => @catalog
  }
}

// Tells from its header which of the four a file is. A header that's nearly right is enough, so
// that reading the file can then say what's wrong with it.
pub fn recognize(text: Str) -> Sheet? {
  names = column_names(read_header(text) catch _ { return none })
  if Sheet.all.first_where(sheet => sheet.is_surely(names)) is some(sheet) { return sheet }
  best = try Sheet.all.max_by(sheet => sheet.likeness(names))
  if best.likeness(names) > 0 { best } else { none }
}

// Transcripts have all of a catalog's columns, even if they lack one of their own.
fn Sheet.is_surely(self, names: [Text]) -> Bool {
  if self == :catalog and (names.has("student") or names.has("grade")) { return false }
  @columns().all(column => names.has(column))
}

fn Sheet.likeness(self, names: [Text]) -> Int {
  @columns().sum(column => if names.has(column) { 1 } else { -1 })
}

// A line that isn't empty, with its cells just as they're written.
pub data Line { number: Size, cells: List<Text> }

// Reads up to `most` lines, of which the first is the header. Empty ones are passed over. A named
// reader would refuse extra columns that share a name.
pub fn read_lines(text: Str, most: Int = Int.max_value()) -> List<Line> fails csv.ParseError {
  // A spreadsheet may save with semicolons or tabs. Only the header is asked which, since a list of
  // courses has semicolons too.
  (header_text, rest) = cut_after_header(text)
  separator = csv.guess_separator(header_text)

  // Repairing a large file is slow, and few need it.
  may_need_repair = rest.starts_with("\r") and not rest.starts_with("\r\n")
  repaired = if may_need_repair { csv.repair(text, separator) } else { Text(text) }
  has_cr_line_ends = repaired != text

  // The reader doesn't count a carriage return in a cell as the end of a line.
  var reader = csv.reader(repaired, separator), lines = List<Line>(), uncounted = 0
  while lines.size < most {
    has_row = reader.next() catch error {
      fail csv.ParseError { ..error, line: error.line + uncounted }
    }

    if not has_row { break }
    line = Line { number: reader.line + uncounted, cells: reader.row }
    if has_cr_line_ends { uncounted += line.cells.sum(cell => lone_returns(cell)) }
    if line.cells.all(cell => cell.is_blank()) { continue }
    if lines.first() is some(header) and line.cells.size != header.cells.size {
      fail csv.ParseError { line: line.number, kind: :wrong_cell_count }
    }

    lines.push(line)
  }

  lines
}

fn lone_returns(cell: Str) -> Int { cell.replace("\r\n", "").bytes.count(byte => byte == '\r') }

// All that a row of empty cells can be made of.
const padding = ascii_set(",;\t| \"\r\n")

// Returns the first row that has something in it, and all that follows. It isn't yet known what
// separates the cells.
fn cut_after_header(text: Str) -> (Str, Str) {
  body = text.strip_prefix("\u{feff}") else text
  content = body.bytes.skip(0, padding)
  var start = 0, is_quoted = false
  for at, byte in body.bytes {
    if byte == '"' { is_quoted = not is_quoted }
    if is_quoted or byte is not '\r' | '\n' { continue }
    if at > content { return (body[start..at], body[at..]) }
    start = at + 1
  }

  (body[start..], "")
}

fn read_header(text: Str) -> Line fails csv.ParseError {
  read_lines(text, most: 1).first() else Line { number: 1, cells: [] }
}

pub fn column_names(header: Line) -> List<Text> { header.cells.map(it => it.trim().lower_ascii()) }

pub data Problem { sheet: Sheet, line: Size, message: Text }

pub fn Problem.sentence(self) -> Text { "{@sheet.title}, line {@line}: {@message}" }

pub type Row { sheet: Sheet, line: Size, cells: Map<Text, Text> }

pub fn Row.problem(self, message: Str) -> Problem {
  Problem { sheet: @sheet, line: @line, message }
}

pub fn Row.cell(self, column: Str) -> Text fails Problem {
  text = @cells[column]
  if text.is_empty() { fail @problem("“{column}” is blank.") }
  text
}

// Columns may be in any order and any case. Extra columns and empty rows are passed over.
pub fn Sheets.rows(self, sheet: Sheet) -> List<Row> fails Problem {
  read_rows(sheet, @text_of(sheet)) catch csv.ParseError(error) {
    fail Problem { sheet, line: error.line, message: "{error.kind.message()}." }
  }
}

fn read_rows(sheet: Sheet, text: Str) -> List<Row> {
  header = read_header(text)
  (names, line) = (column_names(header), header.number)
  var positions = Map<Text, Size>()
  for column in sheet.columns() {
    positions[column] = names.find(column)
      else fail Problem { sheet, line, message: "there's no column called “{column}”." }
    if names.count(name => name == column) > 1 {
      fail Problem { sheet, line, message: "more than one column is called “{column}”." }
    }
  }

  var rows = List<Row>()
  for row in read_lines(text)[1..] {
    var cells = Map<Text, Text>()
    for column, at in positions {
      cells[column] = unicode.trim(csv.unescape_formula(row.cells[at]))
    }

    rows.push(Row { sheet, line: row.number, cells })
  }

  rows
}
