// Writes the equivalences out again with the trials added, as a file that can replace the old one.
import csv
import unicode
import ../rules/credits { Credits }
import ../rules/effect { Effect }
import ./reading { elective }
import ./sheets { Sheets, column_names, read_lines }

const added_columns: List<Text> = ["status", "repeats spared", "credits recovered"]

// The trials come first, with their figures, since they're what a committee will want to read.
// The files have to be sound.
pub fn equivalences_with(trials: [Effect], files: Sheets) -> Text fails csv.ParseError {
  lines = read_lines(files.equivalences)
  found = column_names(lines[0])
  added = added_columns.filter(name => not found.has(name))
  columns = found + added

  // Excel needs this mark to know that the file is UTF-8.
  var file = "\u{feff}{rewritten(lines[0].cells + added)}"
  for trial in trials { file.add(proposal(trial, columns)) }
  status = position("status", columns)
  for line in lines[1..] {
    var cells = line.cells + added.map(_ => Text(""))
    if unicode.trim(cells[status]).is_empty() { cells[status] = "On file" }
    file.add(rewritten(cells))
  }

  file
}

// If a column is there twice, this is the first.
fn position(name: Str, columns: [Text]) -> Size {
  columns.find(name) else panic("the download has no column called {name}")
}

fn proposal(trial: Effect, columns: [Text]) -> Text {
  equivalence = trial.equivalence
  var cells = columns.map(_ => Text(""))
  cells[position("college", columns)] = equivalence.course.college
  cells[position("course", columns)] = equivalence.codes().map(unsplittable).join(" + ")
  cells[position("counts as", columns)] = equivalence.counts_as else elective
  cells[position("status", columns)] = "Proposed"
  cells[position("repeats spared", columns)] = "{trial.spared()}"
  cells[position("credits recovered", columns)] = "{trial.recovered()}"
  written(cells)
}

// A transcript may have a code such as "A + B", which would be read back as a set. Spaces don't
// matter in a code, so it's written without them.
fn unsplittable(code: Str) -> Text {
  words = unicode.words(code)
  if words.has("+") { words.join("") } else { code }
}

// Writes cells as they were read, with a ' before any formula that has none. Unescaping stops a '
// from being doubled, and :codes puts back one that wasn't there for a formula, as in '007.
fn rewritten(cells: [Text]) -> Text {
  formats: List<csv.ColumnFormat> =
    cells.map(cell => if cell.starts_with("'") { :codes } else { :general })
  written(cells.map(cell => Text(csv.unescape_formula(cell))), formats)
}

// The writer puts a whole row in quotes for the sake of one sign. A set's plus needs none. Nor does
// a figure's minus, unless it begins the row, which a spreadsheet set to another separator would
// run.
fn written(cells: [Text], formats: [csv.ColumnFormat] = []) -> Text {
  unsigned = cells.map(without_signs)
  is_plain = unsigned != cells
    and not cells[0].starts_with("-")
    and escaped(unsigned, formats) == "{unsigned.join(",")}\r\n"
  if is_plain { "{cells.join(",")}\r\n" } else { escaped(cells, formats) }
}

fn without_signs(cell: Str) -> Text {
  if cell.starts_with("-") and Credits.read(cell) is not none { return cell[1..] }
  cell.replace(" + ", " and ")
}

fn escaped(cells: [Text], formats: [csv.ColumnFormat]) -> Text {
  var line = csv.Writer.for_people(',', formats)
  line.write_row(cells)
  line.take_text()
}
