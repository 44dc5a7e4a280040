import ../small_college { small_sheets }

test "each of the four files is known by its header" {
  sheet = each(Sheet.all)
  expect recognize(small_sheets.text_of(sheet)) == sheet
}

test "a header with a column too few or too many is still known" {
  expect recognize("student,name,major,college,course,title,subject,credits") == Sheet.transcripts
  expect recognize("Course,Title,Subject,Credits") == Sheet.catalog
  expect recognize("college,course,equivalent") == Sheet.equivalences
}

expect recognize(each("", "course", "date,amount\n1,2", "\"unclosed")) is none

test "cells may be separated by semicolons or tabs" {
  catalog = small_sheets.catalog.replace(",", each(";", "\t"))
  expect recognize(catalog) == Sheet.catalog
  expect Sheets { ..small_sheets, catalog }.rows(:catalog) == small_sheets.rows(:catalog)
}

test "columns may be in any order, with others among them, and cells are trimmed" {
  catalog = "Subject,notes,course,title\nArts,new,\u{a0}ART 1 , Pottery"
  [row] = Sheets { ..small_sheets, catalog }.rows(:catalog) else panic("there's one row")
  expect Sheet.catalog.columns().map(column => row.cell(column)) == ["ART 1", "Pottery", "Arts"]
}

test "a file isn't taken for transcripts because its extra columns are among theirs" {
  expect recognize("college,course,counts as,title,subject,credits,grade") == Sheet.equivalences
  expect recognize("course,title,subject,college,major,credits") == Sheet.catalog
}

test "equivalences with both courses' titles are known, and can be read" {
  equivalences = "college,course,title,counts as,title\nElm,MTH 1,Calculus,MATH 151,Calculus I"
  expect recognize(equivalences) == Sheet.equivalences
  expect Sheets { ..small_sheets, equivalences }.rows(:equivalences).map(it => it.cell("counts as"))
    == ["MATH 151"]
}

// These describe a course or a degree, so any file might have them.
type Extra = college | course | credits | grade | major | name | notes | subject | title

test "a file with all of its columns is known and read the same, whatever else it has" (
  sheet: Sheet,
  drawn: List<Extra>,
) {
  // A catalog with grades can't be told from transcripts that lack a column.
  extras = drawn
    .filter(it => not sheet.columns().has(it.name) and (sheet, it) != (:catalog, :grade))
    .map(it => "{it.name},")
    .join("")

  var wider = small_sheets
  wider.text_of(sheet) = small_sheets.text_of(sheet).lines().map(line => extras + line).join("\n")
  expect recognize(wider.text_of(sheet)) == sheet
  expect wider.rows(sheet) == small_sheets.rows(sheet)
}
