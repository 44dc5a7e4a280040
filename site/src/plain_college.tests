// A drawn college, and a slow model of what README.md says becomes of its credits. The model
// reads the drawn lines, and the real code reads the files that are written from them.
import random { Rng }
import ./files/sheets { Sheet, Sheets }
import ./rules/credits { Credits, Split }
import ./rules/equivalences { Equivalence }
import ./rules/plain_fit { Way, plain_best }
import ./rules/records { CourseId }

pub const student_count = 4
const own_courses = 24
const their_courses = 16

const colleges: List<Text> = ["Elm", "Oak"]
const majors: List<Text> = ["Art", "Law"]
const subjects: List<Text> = ["English", "Music", "Science"]
const good_grades: List<Text> = ["A+", "A", "A-", "B+", "B", "B-", "C+", "C", "P"]
const low_grades: List<Text> = ["C-", "D+", "D", "D-"]
const unearned_grades: List<Text> = ["F", "W", "I", "NP"]
const amounts: List<Credits> = [0, 1, 2.67, 3, 3, 4, 5.5]

pub data Line {
  student: Int,
  major: Text,
  course: CourseId,
  subject: Text,
  credits: Credits,
  grade: Text,
}

// With no courses, `needs` is credits of elective room.
data Need { major: Text, needs: Int, courses: List<Text> }

pub data College {
  lines: List<Line> = [],
  needs: List<Need> = [],
  equivalences: List<Equivalence> = [],
}

fn pick<T: Copy>(choices: [T], edit rng: Rng) -> T { choices[rng.below(choices.size)] }
fn own_codes() -> List<Text> { List.filled_by(own_courses, at => "OWN {at}") }

pub fn College.new(edit rng: Rng) -> College {
  var college = College {}
  for major in majors + ["All majors"] {
    for _ in 0..rng.between(4, 8) {
      courses = rng.sample(own_codes(), rng.between(1, 4))
      college.needs.push(Need { major, needs: rng.between(1, min(courses.size, 2)), courses })
    }

    for _ in 0..rng.below(3) {
      college.needs.push(Need { major, needs: rng.below(5), courses: [] })
    }
  }

  for student in 0..student_count {
    major = pick(majors, edit rng)
    for _ in 0..rng.between(15, 25) {
      number = rng.below(their_courses)
      grades = if rng.chance(0.8) { good_grades } else { low_grades + unearned_grades }
      college.lines.push(Line {
        student,
        major,
        course: CourseId { college: pick(colleges, edit rng), code: "C {number}" },
        subject: subjects[number % subjects.size],
        credits: pick(amounts, edit rng),
        grade: pick(grades, edit rng),
      })
    }
  }

  rng.shuffle(edit college.needs)
  rng.shuffle(edit college.lines)
  for _ in 0..rng.below(50) { college.equivalences.push(college.any_equivalence(edit rng)) }
  college
}

pub fn College.any_equivalence(self, edit rng: Rng) -> Equivalence {
  counts_as: Text? = if rng.chance(0.2) { none } else { pick(own_codes(), edit rng) }
  Equivalence { course: pick(@lines, edit rng).course, counts_as }
}

pub fn College.sheets(self) -> Sheets {
  needs = List.filled_by(@needs.size, at => {
    Need { major, needs, courses } = @needs[at]
    "{major},Need {at},{needs},{if courses.is_empty() { "ELECTIVE" } else { courses.join("; ") }}"
  })

  Sheets {
    catalog: file(:catalog, own_codes().map(code => "{code},Any,Any")),
    requirements: file(:requirements, needs),
    equivalences: file(
      :equivalences,
      @equivalences.map(
        it => "{it.course.college},{it.course.code},{it.counts_as else "ELECTIVE"}"
      ),
    ),
    transcripts: file(
      :transcripts,
      @lines.map(
        it => "{it.student},Any,{it.major},{it.course.college},{it.course.code},Any,{it.subject},{it.credits},{it.grade}"
      ),
    ),
  }
}

fn file(sheet: Sheet, rows: [Text]) -> Text { "{sheet.header}\n{rows.join("\n")}" }

pub fn College.earned_by(self, student: Int) -> List<Line> {
  @lines.filter(line => line.student == student and not unearned_grades.has(line.grade))
}

fn College.needs_of(self, student: Int) -> List<Need> {
  major = @lines.first_where(line => line.student == student)?.major else panic("each has lines")
  @needs.filter(need => need.major == major or need.major == "All majors")
}

fn College.is_accepted(self, lines: [Line], at: Size) -> Bool {
  course = lines[at].course
  passes = lines.filter(it => it.course == course and good_grades.has(it.grade))
  most = passes.map(it => it.credits).max() else return false
  lines.find_last_where(it => passes.has(it) and it.credits == most) == at
    and @equivalences.any(it => it.course == course)
}

// The most requirements that a student can meet, and then the most credits that can meet them.
pub fn College.best_for(self, student: Int) -> (Int, Credits) {
  lines = @earned_by(student)
  places = @needs_of(student).flat_map(need => List.filled(need.needs, need.courses))
  var ways = List<Way>()
  for at, line in lines {
    if not @is_accepted(lines, at) { continue }
    for code in @equivalences
        .filter(it => it.course == line.course)
        .filter_map(it => it.counts_as) {
      for place, codes in places {
        if codes.has(code) { ways.push((at, code, place)) }
      }
    }
  }

  (met, units) = plain_best(ways, at => lines[at].credits.units, _ => 0)
  (met, Credits.units(units))
}

// What becomes of each line. Fits can tie, so this is told which lines were used in one.
pub fn College.splits_for(self, student: Int, used: [Size]) -> List<Split> {
  lines = @earned_by(student)
  var room =
    Credits.units(100 * @needs_of(student).filter(it => it.courses.is_empty()).sum(it => it.needs))
  var splits = List<Split>()
  for at, line in lines {
    if not @is_accepted(lines, at) {
      splits.push(Split { refused: line.credits })
    } else if used.has(at) {
      splits.push(Split { required: line.credits })
    } else if line.credits <= room {
      splits.push(Split { elective: line.credits })
      room -= line.credits
    } else {
      splits.push(Split { elective: room, surplus: line.credits - room })
      room = 0
    }
  }

  splits
}
