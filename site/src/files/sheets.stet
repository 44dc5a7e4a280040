// The four CSV files that hold a college's records, and how to read their rows.
import csv
import json { Json }
import unicode

pub table Sheet | title: Str     | header: Str {
  transcripts   | "Transcripts"  | "student,name,major,college,course,title,subject,credits,grade"
  equivalences  | "Equivalences" | "college,course,counts as"
  requirements  | "Requirements" | "major,requirement,needs,courses"
  catalog       | "Catalog"      | "course,title,subject"
}

pub fn Sheet.file_name(self) -> Text { "{@name}.csv" }
pub fn Sheet.columns(self) -> List<Text> { @header.split(',').map(name => Text(name)) }

// The text of each file.
pub data Sheets { transcripts: Text, equivalences: Text, requirements: Text, catalog: Text }
pub Sheets is Json

pub fn Sheets.text_of(self, sheet: Sheet) -> edit Text {
  match sheet {
    :transcripts => @transcripts
    :equivalences => @equivalences
    :requirements => @requirements
    :catalog => @catalog
  }
}

// Tells from its header which of the four a file is. A header that's nearly right is enough, so
// that reading the file can then say what's wrong with it.
pub fn recognize(text: Str) -> Sheet? {
  var reader = open_reader(text)
  names = read_header(edit reader) catch _ { return none }
  if Sheet.all.first_where(sheet => sheet.is_surely(names)) is some(sheet) { return sheet }
  best = try Sheet.all.max_by(sheet => sheet.likeness(names))
  if best.likeness(names) > 0 { best } else { none }
}

// Transcripts have all of a catalog's columns, even if they lack one of their own.
fn Sheet.is_surely(self, names: [Text]) -> Bool {
  if self == :catalog and (names.has("student") or names.has("grade")) { return false }
  @columns().all(column => names.has(column))
}

fn Sheet.likeness(self, names: [Text]) -> Int {
  @columns().sum(column => if names.has(column) { 1 } else { -1 })
}

// A spreadsheet may save with semicolons or tabs. Only the header is asked which, since a list of
// courses has semicolons too.
fn open_reader(text: Str) -> csv.Reader {
  (header, _) = text.trim().cut('\n')
  csv.reader(text, csv.guess_separator(header))
}

// A named reader would refuse extra columns that share a name.
fn read_header(edit reader: csv.Reader) -> List<Text> {
  if not reader.next() { return [] }
  reader.row.map(name => column_name(name))
}

pub fn column_name(heading: Str) -> Text { heading.trim().lower_ascii() }

// Moves on to the next line that isn't empty.
fn next_line(edit reader: csv.Reader) -> Bool {
  while reader.next() {
    if not reader.row.all(cell => cell.is_blank()) { return true }
  }

  false
}

// Every cell of each line that isn't empty, just as it's written. The header comes first.
pub fn read_cells(text: Str) -> List<List<Text>> fails csv.ParseError {
  var reader = open_reader(text), lines = List<List<Text>>()
  while next_line(edit reader) { lines.push(reader.row) }
  lines
}

pub data Problem { sheet: Sheet, line: Size, message: Text }

pub fn Problem.sentence(self) -> Text { "{@sheet.title}, line {@line}: {@message}" }

pub type Row { sheet: Sheet, line: Size, cells: Map<Text, Text> }

pub fn Row.problem(self, message: Str) -> Problem {
  Problem { sheet: @sheet, line: @line, message }
}

pub fn Row.cell(self, column: Str) -> Text fails Problem {
  text = @cells[column]
  if text.is_empty() { fail @problem("“{column}” is blank.") }
  text
}

// Columns may be in any order and any case. Extra columns and empty rows are passed over.
pub fn Sheets.rows(self, sheet: Sheet) -> List<Row> fails Problem {
  read_rows(sheet, @text_of(sheet)) catch csv.ParseError(error) {
    fail Problem { sheet, line: error.line, message: "{error.kind.message()}." }
  }
}

fn read_rows(sheet: Sheet, text: Str) -> List<Row> {
  var reader = open_reader(text)
  names = read_header(edit reader)
  var positions = Map<Text, Size>()
  for column in sheet.columns() {
    positions[column] = names.find(column)
      else fail Problem { sheet, line: 1, message: "there's no column called “{column}”." }
    if names.count(name => name == column) > 1 {
      fail Problem { sheet, line: 1, message: "more than one column is called “{column}”." }
    }
  }

  var rows = List<Row>()
  while next_line(edit reader) {
    if reader.row.size != names.size {
      fail csv.ParseError { line: reader.line, kind: :wrong_cell_count }
    }

    var cells = Map<Text, Text>()
    for column, at in positions {
      cells[column] = unicode.trim(csv.unescape_formula(reader.row[at]))
    }

    rows.push(Row { sheet, line: reader.line, cells })
  }

  rows
}
