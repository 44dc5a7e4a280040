// A drawn college, and a slow model of what README.md says becomes of its credits. The model
// reads the drawn lines, and the real code reads the files that are written from them.
import random { Rng }
import ./builders { sheets_of }
import ./files/sheets { Sheets }
import ./rules/credits { Credits, Split }
import ./rules/equivalences { Equivalence }
import ./rules/plain_fit { Route, plain_best }
import ./rules/records { CourseId }

pub const student_count = 4
const own_courses = 24
const their_courses = 16

const colleges: List<Text> = ["Elm", "Oak"]
const majors: List<Text> = ["Art", "Law"]
const subjects: List<Text> = ["English", "Music", "Science"]
const good_grades: List<Text> = ["A+", "A", "A-", "B+", "B", "B-", "C+", "C", "P"]
const low_grades: List<Text> = ["C-", "D+", "D", "D-"]
const unearned_grades: List<Text> = ["F", "W", "I", "NP"]
const amounts: List<Credits> = [0, 1, 2.67, 3, 3, 4, 5.5]

pub data Line {
  student: Int,
  major: Text,
  course: CourseId,
  subject: Text,
  credits: Credits,
  grade: Text,
}

// With no courses, `needs` is credits of elective room.
data Need { major: Text, needs: Int, courses: List<Text> }

pub data College {
  lines: List<Line> = [],
  needs: List<Need> = [],
  equivalences: List<Equivalence> = [],
}

fn pick<T: Copy>(choices: [T], edit rng: Rng) -> T { choices[rng.below(choices.size)] }
fn own_codes() -> List<Text> { List.filled_by(own_courses, at => "OWN {at}") }

pub fn College.new(edit rng: Rng) -> College {
  var college = College {}
  for major in majors + ["All majors"] {
    for _ in 0..rng.between(4, 8) {
      courses = rng.sample(own_codes(), rng.between(1, 4))
      college.needs.push(Need { major, needs: rng.between(1, min(courses.size, 2)), courses })
    }

    for _ in 0..rng.below(3) {
      college.needs.push(Need { major, needs: rng.below(5), courses: [] })
    }
  }

  for student in 0..student_count {
    major = pick(majors, edit rng)
    for _ in 0..rng.between(15, 25) {
      number = rng.below(their_courses)
      grades = if rng.chance(0.8) { good_grades } else { low_grades + unearned_grades }
      college.lines.push(Line {
        student,
        major,
        course: CourseId { college: pick(colleges, edit rng), code: "C {number}" },
        subject: subjects[number % subjects.size],
        credits: pick(amounts, edit rng),
        grade: pick(grades, edit rng),
      })
    }
  }

  rng.shuffle(edit college.needs)
  rng.shuffle(edit college.lines)
  for _ in 0..rng.below(50) { college.equivalences.push(college.any_equivalence(edit rng)) }
  college
}

pub fn College.any_equivalence(self, edit rng: Rng) -> Equivalence {
  counts_as: Text? = if rng.chance(0.2) { none } else { pick(own_codes(), edit rng) }
  Equivalence { course: pick(@lines, edit rng).course, counts_as }
}

// Mostly of courses that one student took, so that it's often complete, and often shares a course.
pub fn College.any_set(self, edit rng: Rng) -> Equivalence {
  first = pick(@lines.filter(it => it.student < 2), edit rng)
  taken = @lines
    .filter(it => it.student == first.student and it.course.college == first.course.college)
    .map(it => it.course.code)
  others = Map
    .of(taken + ["C 0", "C 1", "C 2", "C 3"], code => (code, true))
    .keys()
    .filter(code => code != first.course.code)
  partners = rng.sample(others, pick([1, 1, 1, 2, 3], edit rng))
  Equivalence { ..@any_equivalence(edit rng), course: first.course, partners }
}

fn courses_of(equivalence: Equivalence) -> List<CourseId> {
  [equivalence.course] + equivalence.partners.map(code => CourseId { ..equivalence.course, code })
}

pub fn College.sheets(self) -> Sheets {
  needs = List.filled_by(@needs.size, at => {
    Need { major, needs, courses } = @needs[at]
    "{major},Need {at},{needs},{if courses.is_empty() { "ELECTIVE" } else { courses.join("; ") }}"
  })

  on_file = @equivalences.map(it => {
    "{it.course.college},{courses_of(it).map(id => id.code).join(" + ")},{it.counts_as else "ELECTIVE"}"
  })

  taken = @lines.map(it => {
    "{it.student},Any,{it.major},{it.course.college},{it.course.code},Any,{it.subject},{it.credits},{it.grade}"
  })

  sheets_of(own_codes().map(code => "{code},Any,Any"), needs, on_file, taken)
}

pub fn College.earned_by(self, student: Int) -> List<Line> {
  @lines.filter(line => line.student == student and not unearned_grades.has(line.grade))
}

fn College.needs_of(self, student: Int) -> List<Need> {
  major = @lines.first_where(line => line.student == student)?.major else panic("each has lines")
  @needs.filter(need => need.major == major or need.major == "All majors")
}

// The line that stands for a course, if it was ever passed.
fn best_pass(course: CourseId, lines: [Line]) -> Size? {
  passes = lines.filter(it => it.course == course and good_grades.has(it.grade))
  most = try passes.map(it => it.credits).max()
  lines.find_last_where(it => passes.has(it) and it.credits == most)
}

// Some lines of a transcript, and what they count as together.
pub type Match = (List<Size>, Text?)

// There's one for each equivalence whose courses were all passed.
fn College.matches_of(self, lines: [Line]) -> List<Match> {
  @equivalences.filter_map(it => {
    passes = courses_of(it).filter_map(course => best_pass(course, lines))
    if passes.size == 1 + it.partners.size { some((passes.sorted(), it.counts_as)) } else { none }
  })
}

pub fn College.has_a_set(self, student: Int) -> Bool {
  @matches_of(@earned_by(student)).any(it => it.0.size > 1)
}

// Whether two of a student's courses or sets count as the same one of ours.
pub fn College.has_rivals(self, student: Int) -> Bool {
  matches = @matches_of(@earned_by(student)).filter(it => it.1 is not none)
  matches.any(a => matches.any(b => a.1 == b.1 and a.0 != b.0))
}

// Whether a line is accepted with no award.
fn is_elective(at: Size, matches: [Match]) -> Bool {
  is_ours = matches.any(it => it.0 == [at] and it.1 is not none)
  not is_ours
    and matches.any(one => one.0.has(at) and matches.all(it => it.0 != one.0 or it.1 is none))
}

// Every way of awarding our courses to some of the sets.
fn awardings(sets: [Match]) -> List<List<Match>> {
  first = sets.first() else return [[]]
  others = sets.filter(it => it.0 != first.0 and it.1 != first.1)
  awardings(others).map(rest => rest + [first]) + awardings(sets[1..])
}

// Every way of keeping some of the sets together, with no course in two of them.
fn groupings(sets: [List<Size>]) -> List<List<List<Size>>> {
  first = sets.first() else return [[]]
  apart = sets.filter(set => not set.any(at => first.has(at)))
  groupings(apart).map(rest => rest + [first]) + groupings(sets.filter(set => set != first))
}

fn College.places_of(self, student: Int) -> List<List<Text>> {
  @needs_of(student).flat_map(need => List.filled(need.needs, need.courses))
}

// The places that these can fill, if the sets in `kept` are used and no others are. A set goes by
// its first line.
fn routes_for(matches: [Match], kept: [List<Size>], places: [List<Text>]) -> List<Route> {
  var routes = List<Route>()
  for (used, counts_as) in matches {
    is_alone = used.size == 1 and not kept.any(set => set.has(used[0]))
    if not is_alone and not kept.has(used) { continue }
    code = counts_as else continue
    for place, codes in places {
      if codes.has(code) { routes.push((used[0], code, place)) }
    }
  }

  routes
}

// This is more than any drawn student's credits, in hundredths.
const worth_of_a_place = 1_000_000

// The most requirements that a student can meet, and then the most credits that can be accepted.
pub fn College.best_for(self, student: Int) -> (Int, Credits) {
  (lines, places) = (@earned_by(student), @places_of(student))
  matches = @matches_of(lines)
  ours = matches.filter(it => it.1 is not none)

  // After the degree's places, each of our courses has one that stands for being spare.
  with_spares = places + own_codes().map(code => [code])
  var best = 0
  for sets in awardings(ours.filter(it => it.0.size > 1)) {
    is_sure =
      List.filled_by(lines.size, at => is_elective(at, matches) or sets.any(it => it.0.has(at)))
    stakes = List.filled_by(lines.size, at => if is_sure[at] { 0 } else { lines[at].credits.units })
    sure = lines.sum(it => it.credits.units) - stakes.sum()
    alone = ours.filter(one => one.0.size == 1 and not sets.any(it => it.1 == one.1))
    for kept in groupings(sets.map(it => it.0)) {
      (_, worth) = plain_best(
        routes_for(sets + alone, kept, with_spares),
        at => stakes[at],
        place => if place < places.size { worth_of_a_place } else { 0 },
      )
      best = max(best, sure + worth)
    }
  }

  (best / worth_of_a_place, Credits.units(best % worth_of_a_place))
}

// The most credits that can meet requirements, without taking any of these awards away.
pub fn College.required_for(self, student: Int, awarded: [Match]) -> Credits {
  (lines, places) = (@earned_by(student), @places_of(student))
  matches = @matches_of(lines)
  expect awarded.all(award => {
    matches.has(award) and awarded.count(it => it.0 == award.0 or it.1 == award.1) == 1
  })

  open = matches.filter(one => awarded.all(it => it.1 != one.1 or it.0 == one.0))
  bests = groupings(open.map(it => it.0).filter(it => it.size > 1)).map(kept => {
    plain_best(
      routes_for(open, kept, places),
      first => {
        (kept.first_where(set => set[0] == first) else [Size(first)]).sum(
          at => lines[at].credits.units
        )
      },
      _ => 0,
    )
  })

  Credits.units(bests.max()?.1 else panic("keeping no set together is one way"))
}

// What becomes of each line. Ways can tie, so this is told what was used and awarded in one.
pub fn College.splits_for(self, student: Int, used: [Size], awarded: [Match]) -> List<Split> {
  lines = @earned_by(student)
  var room =
    Credits.units(100 * @needs_of(student).filter(it => it.courses.is_empty()).sum(it => it.needs))
  matches = @matches_of(lines)
  var splits = List<Split>()
  for at, line in lines {
    if not is_elective(at, matches) and not awarded.any(it => it.0.has(at)) {
      splits.push(Split { refused: line.credits })
    } else if used.has(at) {
      splits.push(Split { required: line.credits })
    } else if line.credits <= room {
      splits.push(Split { elective: line.credits })
      room -= line.credits
    } else {
      splits.push(Split { elective: room, surplus: line.credits - room })
      room = 0
    }
  }

  splits
}
