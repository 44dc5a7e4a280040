// Each complete set can double the time that an exact fit takes, so one student may have only so
// many.
import ./case { Case }
import ./cohort { Cohort }
import ./equivalences { Equivalence, Equivalences, distinct_sets }
import ./records { Student }

pub const max_complete_sets = 12

// A set counts once, however many lines it has.
pub fn complete_sets(case: Case, equivalences: Equivalences) -> List<Equivalence> {
  distinct_sets(case.transcript.flat_map(attempt => {
    equivalences.sets_with(attempt.course.id)
      .filter(set => set.course == attempt.course.id and case.completes(set))
  }))
}

// The first student whom one more equivalence would take past the limit.
pub fn overloaded_by(added: Equivalence, cases: [Case], equivalences: Equivalences) -> Size? {
  if not added.is_set() or equivalences.covers(Equivalence { ..added, counts_as: none }) {
    return none
  }

  cases.find_where(case => {
    case.completes(added) and complete_sets(case, equivalences).size >= max_complete_sets
  })
}

pub data Overload { equivalence: Equivalence, student: Size }

// The trials that can be tried, in order, and the rest.
pub data Screened { allowed: List<Equivalence>, held_back: List<Overload> }

// Trials that were saved for other files may pass the limit in these.
pub fn screen(tried: [Equivalence], on_file: Cohort) -> Screened {
  var equivalences = copy on_file.equivalences
  var allowed = List<Equivalence>(), held_back = List<Overload>()
  for equivalence in tried {
    if overloaded_by(equivalence, on_file.cases, equivalences) is some(student) {
      held_back.push(Overload { equivalence, student })
    } else {
      equivalences.add(equivalence)
      allowed.push(equivalence)
    }
  }

  Screened { allowed, held_back }
}

pub fn too_many_for(student: Student) -> Text {
  "{student.name} (student {student.id}) would have more than {max_complete_sets} complete sets"
}
