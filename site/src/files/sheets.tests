import ../small_college { small_sheets }

test "each of the four files is known by its header" {
  sheet = each(Sheet.all)
  expect recognize(small_sheets.text_of(sheet)) == sheet
}

test "a header with a column too few or too many is still known" {
  expect recognize("student,name,major,college,course,title,subject,credits") == Sheet.transcripts
  expect recognize("Course,Title,Subject,Credits") == Sheet.catalog
  expect recognize("college,course,equivalent") == Sheet.equivalences
}

expect recognize(each("", "course", "date,amount\n1,2", "\"unclosed")) is none

test "cells may be separated by semicolons or tabs" {
  catalog = small_sheets.catalog.replace(",", each(";", "\t"))
  expect recognize(catalog) == Sheet.catalog
  expect Sheets { ..small_sheets, catalog }.rows(:catalog) == small_sheets.rows(:catalog)
}

test "columns may be in any order, with others among them, and cells are trimmed" {
  catalog = "Subject,notes,course,title\nArts,new,\u{a0}ART 1 , Pottery"
  [row] = Sheets { ..small_sheets, catalog }.rows(:catalog) else panic("there's one row")
  expect Sheet.catalog.columns().map(column => row.cell(column)) == ["ART 1", "Pottery", "Arts"]
}

test "a file isn't taken for transcripts because its extra columns are among theirs" {
  expect recognize("college,course,counts as,title,subject,credits,grade") == Sheet.equivalences
  expect recognize("course,title,subject,college,major,credits") == Sheet.catalog
}

test "equivalences with both courses' titles are known, and can be read" {
  equivalences = "college,course,title,counts as,title\nElm,MTH 1,Calculus,MATH 151,Calculus I"
  expect recognize(equivalences) == Sheet.equivalences
  expect Sheets { ..small_sheets, equivalences }.rows(:equivalences).map(it => it.cell("counts as"))
    == ["MATH 151"]
}

// These describe a course or a degree, so any file might have them.
type Extra = college | course | credits | grade | major | name | notes | subject | title

test "a file with all of its columns is known and read the same, whatever else it has" (
  sheet: Sheet,
  drawn: List<Extra>,
) {
  // A catalog with grades can't be told from transcripts that lack a column.
  extras = drawn
    .filter(it => not sheet.columns().has(it.name) and (sheet, it) != (:catalog, :grade))
    .map(it => "{it.name},")
    .join("")

  var wider = small_sheets
  wider.text_of(sheet) = small_sheets.text_of(sheet).lines().map(line => extras + line).join("\n")
  expect recognize(wider.text_of(sheet)) == sheet
  expect wider.rows(sheet) == small_sheets.rows(sheet)
}

// How a program might save a file. Each line may have a note of two lines, and empty rows above it.
table Ending | text: Str {
  lf         | "\n"
  crlf       | "\r\n"
  cr         | "\r"
}

table Between | text: Str {
  comma       | ","
  semicolon   | ";"
  tab         | "\t"
}

type Empty = blank_line | cells | spaces | quoted_cells
data Extras { above: List<Empty>, break_in_note: Ending? }

data Layout {
  ending: Ending,
  between: Between,
  has_mark: Bool,
  ends_last_line: Bool,
  extras: [Extras; 4],
}

// Returns the file, and the line of it on which each row begins.
fn Layout.save(self, rows: [List<Text>]) -> (Text, List<Int>) {
  var lines = List<Text>(), starts = List<Int>(), number = 1
  for at, row in rows {
    extras = @extras[at % 4]
    for empty in extras.above {
      cell = match empty {
        :spaces => " "
        :quoted_cells => "\"\""
        else => ""
      }

      lines.push(if empty == :blank_line { "" } else { row.map(_ => cell).join(@between.text) })
    }

    starts.push(number + extras.above.size)
    number += extras.above.size + 1
    var note = "\"note\""
    if extras.break_in_note is some(inner) {
      note = "\"two{inner.text}lines\""

      // A carriage return is a line end only in a file that ends its lines that way.
      if inner != :cr or @ending == :cr { number += 1 }
    }

    lines.push((row.map(cell => "\"{cell}\"") + [note]).join(@between.text))
  }

  if @ends_last_line { lines.push("") }
  ("{if @has_mark { "\u{feff}" } else { "" }}{lines.join(@ending.text)}", starts)
}

fn problem_line(sheet: Sheet, text: Str) -> Int? {
  var files = small_sheets
  files.text_of(sheet) = text
  _ = files.rows(sheet) catch problem { return problem.line }
  none
}

test "however a file is laid out, it has the same rows, and each is at its line in the file" (
  sheet: Sheet,
  layout: Layout,
) {
  rows = csv.rows(small_sheets.text_of(sheet), ',')
  (text, starts) = layout.save(rows)
  var files = small_sheets
  files.text_of(sheet) = text
  expect recognize(text) == sheet
  expect files.rows(sheet).map(it => it.cells) == small_sheets.rows(sheet).map(it => it.cells)
  expect files.rows(sheet).map(it => Int(it.line)) == starts[1..]

  // A column is missing, or else the last row has a cell too many or a stray quote.
  last = rows.size - 1
  for (at, cell) in [(0, "unknown"), (last, "a\"{layout.between.text}\"b"), (last, "a\"b")] {
    var damaged = copy rows
    damaged[at][0] = cell
    expect problem_line(sheet, layout.save(damaged).0) == starts[at]
  }
}
