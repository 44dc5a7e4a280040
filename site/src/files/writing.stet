// Writes the equivalences out again with the trials added, as a file that the page can open.
import csv
import ../rules/effect { Effect }
import ./reading { elective }
import ./sheets { Problem, Sheet, Sheets }

// The trials come first, with their figures, since they're what a committee will want to read.
pub fn equivalences_with(trials: [Effect], files: Sheets) -> Text fails Problem {
  columns = Sheet.equivalences.columns()
  var file = csv.Writer.for_people(',')
  file.write_row(columns + ["status", "repeats spared", "credits recovered"])
  for trial in trials {
    course = trial.equivalence.course
    file.write_row([
      course.college,
      course.code,
      trial.equivalence.counts_as else elective,
      "Proposed",
      "{trial.spared()}",
      "{trial.recovered()}",
    ])
  }

  for row in files.rows(:equivalences) {
    file.write_row(columns.map(column => row.cell(column)) + ["On file", "", ""])
  }

  // Excel needs this mark to know that the file is UTF-8.
  "\u{feff}{file.take_text()}"
}
