// A course that's taken several times is accepted once.
import ../case { Case, one_pass_is_best }
import ../equivalences { Equivalences }
import ../records { CourseId }

// However often a course was taken, its credit is accepted no more than once. If it's on file,
// alone or in a complete set, and was ever passed with a C or better, one of its passes is
// accepted, unless that's a duplicate.
pub proof fn accepted_just_once(case: Case, equivalences: Equivalences, course: CourseId) {
  claim every i in 0..case.transcript.size {
    every j in 0..i {
      not (accepts(case, i, course, equivalences) and accepts(case, j, course, equivalences))
    }
  }

  claim (case.passed(course) and case.has_equivalence(course, equivalences))
    == any at in 0..case.transcript.size { accepts(case, at, course, equivalences) }

  one_pass_is_best(case, course, case.transcript.size)
}

spec fn accepts(case: Case, at: Size, course: CourseId, equivalences: Equivalences) -> Bool {
  require at < case.transcript.size

  case.transcript[at].course.id == course and case.refusal(at, equivalences) is none
}
