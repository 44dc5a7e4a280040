// Turns the four files into records, and refuses files that contradict each other.
import unicode
import ../rules/case { Case }
import ../rules/credits { Credits }
import ../rules/equivalences { Equivalence, Equivalences, distinct_sets, max_set_size }
import ../rules/limit { complete_sets, max_complete_sets, too_many_for }
import ../rules/records {
  Amount, Attempt, Course, CourseId, Degree, Grade, OwnCourse, Place, Records, Student,
}
import ./sheets { Problem, Row, Sheets }
import ./spellings { Spellings }

// This stands where a course's code would, for elective credit.
pub const elective = "ELECTIVE"
const all_majors = "All majors"
const unearned_grades: List<Text> = ["F", "W", "I", "NP"]

// No course or degree comes near this, and it keeps every total far from overflowing.
const max_credits: Credits = 1000

type Catalog = Map<Text, OwnCourse>

pub fn read(sheets: Sheets) -> Records fails Problem { read_with(sheets, codes_in) }

// `cut` gives the codes in an equivalence's cell for its course or set.
//
// A name keeps its first spelling. The transcripts are read before the equivalences, so that new
// equivalences can't respell a course that's on trial.
pub fn read_with(sheets: Sheets, cut: fn(Str) -> List<Text>) -> Records fails Problem {
  var names = Spellings()
  _ = names.settle(:our_code, elective)
  _ = names.settle(:major, all_majors)

  catalog = read_catalog(sheets.rows(:catalog), edit names)
  degrees = read_degrees(sheets.rows(:requirements), catalog, edit names)
  (courses, students) = read_transcripts(sheets.rows(:transcripts), degrees, edit names)
  rows = sheets.rows(:equivalences)
  lines = rows.map(row => read_equivalence(row, catalog, cut, edit names))
  records = Records { catalog, degrees, courses, students, equivalences: Equivalences(lines) }
  if lines.any(line => line.is_set()) { check_limit(records, lines, rows) }
  records
}

// The problem is on the line whose set is the student's first too many.
fn check_limit(records: Records, lines: [Equivalence], rows: [Row]) {
  for student in records.students {
    case = Case { transcript: student.transcript, degree: records.degrees[student.major] }
    if complete_sets(case, records.equivalences).size <= max_complete_sets { continue }
    sets = distinct_sets(lines.filter(line => line.is_set() and case.completes(line)))
    at = lines.find(sets[max_complete_sets]) else panic("each set is on a line")
    fail rows[at].problem("with this set, {too_many_for(student)}.")
  }
}

fn read_catalog(rows: [Row], edit names: Spellings) -> Catalog {
  var catalog = Map<Text, OwnCourse>()
  for row in rows {
    code = names.settle(:our_code, row.cell("course"))
    if code == elective { fail row.problem("{elective} can't be a course's code.") }
    if catalog.has(code) { fail row.problem("{code} is listed twice.") }
    subject = names.settle(:subject, row.cell("subject"))
    catalog[code] = OwnCourse { code, title: row.cell("title"), subject }
  }

  catalog
}

fn known_code(row: Row, code: Str, catalog: Catalog) -> Text {
  if not catalog.has(code) { fail row.problem("“{code}” isn't in the catalog.") }
  code
}

fn read_amount(row: Row, column: Str) -> Amount {
  text = row.cell(column)
  if Credits.read(text) is some(credits) and 0 <= credits <= max_credits { return credits }
  fail row.problem("“{text}” isn't a number of credits, such as 3 or 2.67.")
}

fn read_course_id(row: Row, edit names: Spellings) -> CourseId {
  college = names.settle(:college, row.cell("college"))
  CourseId { college, code: names.settle(:code_at(college), row.cell("course")) }
}

fn read_equivalence(
  row: Row,
  catalog: Catalog,
  cut: fn(Str) -> List<Text>,
  edit names: Spellings,
) -> Equivalence {
  code = names.settle(:our_code, row.cell("counts as"))
  counts_as: Text? = if code == elective { none } else { known_code(row, code, catalog) }
  college = names.settle(:college, row.cell("college"))
  var codes = List<Text>()
  for written in cut(row.cell("course")) {
    if written.is_empty() { fail row.problem("a course in the set is blank.") }
    theirs = names.settle(:code_at(college), written)
    if codes.has(theirs) { fail row.problem("{theirs} is named twice in the set.") }
    if codes.size == max_set_size {
      fail row.problem("a set can't have more than {max_set_size} courses.")
    }

    codes.push(theirs)
  }

  Equivalence { course: CourseId { college, code: codes[0] }, partners: codes[1..], counts_as }
}

// Cuts a cell at each plus that has a space, of any kind, or the cell's end on both sides.
pub fn codes_in(cell: Str) -> List<Text> {
  if not cell.has('+') { return [cell] }
  words = unicode.words(cell)
  var codes = List<Text>(), start = 0
  for at, word in words {
    if word != "+" { continue }
    codes.push(words[start..at].join(" "))
    start = at + 1
  }

  codes + [words[start..].join(" ")]
}

// A major's own requirements come first, so a course that could go either way goes to the major.
fn read_degrees(rows: [Row], catalog: Catalog, edit names: Spellings) -> Map<Text, Degree> {
  var degrees = Map<Text, Degree>(), seen = Set<(Text, Text)>()
  for row in rows {
    major = names.settle(:major, row.cell("major"))
    name = names.settle(:requirement_of(major), row.cell("requirement"))
    if not seen.add((major, name)) { fail row.problem("{name} is listed twice for {major}.") }
    edit degree = degrees.get_or_insert(major, Degree { places: [], elective_room: 0 })
    if names.settle(:our_code, row.cell("courses")) == elective {
      degree.elective_room += read_amount(row, "needs")
    } else {
      degree.places += read_places(row, catalog, edit names)
    }
  }

  shared = copy degrees.get(all_majors) else return degrees
  degrees.retain((major, _) => major != all_majors)
  for _, edit degree in degrees {
    degree.places += shared.places
    degree.elective_room += shared.elective_room
  }

  degrees
}

fn read_places(row: Row, catalog: Catalog, edit names: Spellings) -> List<Place> {
  listed = row.cell("courses")
  courses =
    listed.split(';').map(code => known_code(row, names.settle(:our_code, code.trim()), catalog))
  choices = Set.of(courses).size
  needs = row.cell("needs").to_int() else 0
  if not (1 <= needs <= choices) {
    fail row.problem(
      "“needs” has to be from 1 to the number of courses listed, which is {choices}."
    )
  }

  name = row.cell("requirement")
  List.filled_by(needs, at => Place {
    name: if needs == 1 { name } else { "{name} ({at + 1} of {needs})" },
    courses,
  })
}

fn read_transcripts(
  rows: [Row],
  degrees: Map<Text, Degree>,
  edit names: Spellings,
) -> (Map<CourseId, Course>, List<Student>) {
  var courses = Map<CourseId, Course>(), students = Map<Text, Student>()
  for row in rows {
    id = row.cell("student")
    name = names.settle(:name_of(id), row.cell("name"))
    major = names.settle(:major, row.cell("major"))
    if not degrees.has(major) { fail row.problem("there are no requirements for {major}.") }
    edit student = students.get_or_insert(id, Student { id, name, major, transcript: [] })
    if student.name != name or student.major != major {
      fail row.problem("student {id} has another name or major on an earlier line.")
    }

    attempt = read_attempt(row, edit names) else continue
    if courses.get_or_insert(attempt.course.id, attempt.course) != attempt.course {
      fail row.problem("{attempt.course.id.code} has another title or subject on an earlier line.")
    }

    student.transcript.push(attempt)
  }

  (courses, students.values())
}

// Returns none for a course that earned nothing, since it has no credits to lose.
fn read_attempt(row: Row, edit names: Spellings) -> Attempt? {
  label = row.cell("grade").upper_ascii()
  if unearned_grades.has(label) { return none }
  grade =
    Grade.all.first_where(it => it.label == label) else fail row.problem("“{label}” isn't a grade.")
  id = read_course_id(row, edit names)
  course = Course {
    id,
    title: names.settle(:title_of(id), row.cell("title")),
    subject: names.settle(:subject, row.cell("subject")),
  }

  Attempt { course, credits: read_amount(row, "credits"), grade }
}
