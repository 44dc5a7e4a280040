// Tallies what's in focus by student, by outside course and by requirement.
import ./audit { Audit }
import ./cohort { Cohort }
import ./credits { Split }
import ./fit { fills }
import ./focus { Focus }
import ./records { Course, CourseId, Degree, Records, Student }

// `split` has only the credits in focus, but `met` and `places` are for the whole degree.
pub data Standing { student: Student, split: Split, met: Size, places: Size }

pub fn standings(students: [Student], cohort: Cohort, focus: Focus) -> List<Standing> {
  var found = List<Standing>()
  for position, student in students {
    if not focus.shows_student(student) { continue }
    audit = cohort.audits[position]
    var split = Split {}
    for at, attempt in student.transcript {
      if focus.shows(student, attempt.course) { split.add(audit.splits[at]) }
    }

    places = cohort.cases[position].degree.places.size
    found.push(Standing { student, split, met: audit.fit.size, places })
  }

  found
}

// An outside course, with the students in focus who took it and what became of their credits.
pub data Uptake { course: Course, students: Set<Size> = Set(), split: Split = Split {} }

pub fn uptakes(students: [Student], cohort: Cohort, focus: Focus) -> List<Uptake> {
  var found = Map<CourseId, Uptake>()
  for position, student in students {
    for at, attempt in student.transcript {
      if not focus.shows(student, attempt.course) { continue }
      edit uptake = found.get_or_insert(attempt.course.id, Uptake { course: attempt.course })
      _ = uptake.students.add(position)
      uptake.split.add(cohort.audits[position].splits[at])
    }
  }

  found.values()
}

// Of a major's `students` who are in focus, `met` has how many meet each place in its degree, and
// `with_no_room` is how many have used up its electives.
pub data Progress { major: Text, degree: Degree, students: Int, met: List<Int>, with_no_room: Int }

pub fn progress(records: Records, cohort: Cohort, focus: Focus) -> List<Progress> {
  var found = List<Progress>()
  for major, degree in records.degrees {
    if not focus.allows(:major, major) { continue }
    var audits = List<Audit>()
    for position, student in records.students {
      if student.major == major and focus.shows_student(student) {
        audits.push(cohort.audits[position])
      }
    }

    found.push(Progress {
      major,
      degree,
      students: audits.size,
      met: List.filled_by(degree.places.size, at => audits.count(audit => fills(audit.fit, at))),
      with_no_room: audits.count(audit => audit.total.elective == degree.elective_room),
    })
  }

  found
}
