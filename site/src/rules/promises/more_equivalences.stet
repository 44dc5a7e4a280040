// Another equivalence never reduces the requirements met, and leaves other students alone.
import ../audit { Audit }
import ../awards { Award }
import ../case { Case }
import ../equivalences { Equivalence, Equivalences }
import ../fit { Pairing }
import ../records { CourseId }

// Adding equivalences never reduces the requirements met.
pub proof fn more_equivalences_meet_no_fewer(
  case: Case,
  fewer: Equivalences,
  more: Equivalences,
  before: List<Pairing>,
  after: List<Pairing>,
) {
  require more.includes(fewer) and case.is_best(before, fewer) and case.is_best(after, more)
  claim after.size >= before.size
}

// An audit isn't affected by an equivalence that names a course which the student didn't take.
pub proof fn other_courses_change_nothing(
  case: Case,
  audit: Audit,
  before: Equivalences,
  after: Equivalences,
  added: Equivalence,
) {
  require audit.is_right(case, before)
  require after.extends(before, [added]) and not case.took_all(added)
  claim audit.is_right(case, after)

  prove not case.completes(added)
  prove every attempt in case.transcript {
    case.has_equivalence(attempt.course.id, before)
      == case.has_equivalence(attempt.course.id, after)
  }

  prove every award: Award { case.earns(award, before) == case.earns(award, after) } by {
    earns_the_same(case, award, before, after, added)
  }

  prove every attempt in case.transcript {
    case.needs_no_award(attempt.course.id, before) == case.needs_no_award(attempt.course.id, after)
  } by {
    needs_the_same(case, attempt.course.id, before, after, added)
  }

  prove case.stakes(before) == case.stakes(after)
}

proof fn needs_the_same(
  case: Case,
  course: CourseId,
  before: Equivalences,
  after: Equivalences,
  added: Equivalence,
) {
  require after.extends(before, [added]) and not case.took_all(added) and not case.completes(added)
  require case.took(course)
  claim case.needs_no_award(course, before) == case.needs_no_award(course, after)

  prove every code: Text {
    before.codes_for(course).has(code) == after.codes_for(course).has(code)
  }

  prove before.codes_for(course).is_empty() == after.codes_for(course).is_empty()
  prove every set: Equivalence {
    if case.completes(set) {
      before.sets_with(course).has(set) == after.sets_with(course).has(set)
    }
  }
}

proof fn earns_the_same(
  case: Case,
  award: Award,
  before: Equivalences,
  after: Equivalences,
  added: Equivalence,
) {
  require after.extends(before, [added]) and not case.took_all(added) and not case.completes(added)
  claim case.earns(award, before) == case.earns(award, after)

  if award.lines[0] < case.transcript.size {
    spec course = case.transcript[award.lines[0]].course.id
    prove every set: Equivalence {
      if case.counts_by(award, set) {
        before.sets_with(course).has(set) == after.sets_with(course).has(set)
      }
    }
  }
}
