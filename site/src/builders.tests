// Short ways for tests to write files and records.
import ./files/sheets { Sheet, Sheets }
import ./rules/case { Case }
import ./rules/equivalences { Equivalence }
import ./rules/records { Amount, Attempt, Course, CourseId, Degree, Grade, Place }

// A file that has these lines below its header.
pub fn file_of(sheet: Sheet, lines: [Text]) -> Text { with_lines(sheet.header, lines) }

pub fn with_lines(file: Str, lines: [Text]) -> Text {
  file + lines.map(line => "\n{line}").join("")
}

pub fn sheets_of(
  catalog: [Text],
  requirements: [Text],
  equivalences: [Text],
  transcripts: [Text],
) -> Sheets {
  Sheets {
    catalog: file_of(:catalog, catalog),
    requirements: file_of(:requirements, requirements),
    equivalences: file_of(:equivalences, equivalences),
    transcripts: file_of(:transcripts, transcripts),
  }
}

pub fn equivalence(college: Str, code: Str, counts_as: Text?) -> Equivalence {
  Equivalence { course: CourseId { college, code }, counts_as }
}

// A course or a set.
pub fn at_elm(codes: [Text], counts_as: Text?) -> Equivalence {
  Equivalence { ..equivalence("Elm", codes[0], counts_as), partners: codes[1..] }
}

// A line of a transcript from Elm.
pub fn attempt(code: Str, credits: Amount, grade: Grade = :a) -> Attempt {
  course = Course { id: CourseId { college: "Elm", code }, title: "Any", subject: "Any" }
  Attempt { course, credits, grade }
}

// Each place is given as the courses that meet it.
pub fn case_of(transcript: [Attempt], places: [List<Text>], elective_room: Amount = 0) -> Case {
  degree = Degree { places: places.map(courses => Place { name: "Any", courses }), elective_room }
  Case { transcript, degree }
}
