// The students in focus, each with what became of their credits.
import ./cohort { Cohort }
import ./credits { Split }
import ./focus { Focus }
import ./records { Student }

// `split` has only the credits in focus, but `met` and `places` are for the whole degree.
pub data Standing { student: Student, split: Split, met: Size, places: Size }

pub fn standings(students: [Student], cohort: Cohort, focus: Focus) -> List<Standing> {
  var found = List<Standing>()
  for position, student in students {
    if not focus.shows_student(student) { continue }
    audit = cohort.audits[position]
    var split = Split {}
    for at, attempt in student.transcript {
      if focus.shows(student, attempt.course) { split.add(audit.splits[at]) }
    }

    places = cohort.cases[position].degree.places.size
    found.push(Standing { student, split, met: audit.fit.size, places })
  }

  found
}
