// For most students, each of our courses simply goes to the course with the most credits.
import ../audit { Audit }
import ../awards { Award }
import ../case { Case }
import ../equivalences { Equivalences }
import ../records { CourseId }
import ./settled { has_one_chance, is_ahead, what_is_settled }

// Most students have no complete set, and no course that counts as two of ours.
spec fn is_simple(case: Case, equivalences: Equivalences) -> Bool {
  not case.has_complete_set(equivalences)
    and every attempt in case.transcript { equivalences.codes_for(attempt.course.id).size <= 1 }
}

spec fn code_of(course: CourseId, equivalences: Equivalences) -> Text? {
  equivalences.codes_for(course).first()
}

// Whether a line has none of the other reasons to be refused, and is for this course or for one
// that counts as the same one of ours.
spec fn competes(case: Case, at: Size, course: CourseId, equivalences: Equivalences) -> Bool {
  require at < case.transcript.size

  case.refusal(at, equivalences) is none
    and are_alike(case.transcript[at].course.id, course, equivalences)
}

spec fn are_alike(a: CourseId, b: CourseId, equivalences: Equivalences) -> Bool {
  a == b
    or (code_of(a, equivalences) is not none
      and code_of(a, equivalences) == code_of(b, equivalences))
}

// Whether a line has the most credits of those that compete, and is the first of equals, among the
// first `count` lines.
spec fn leads(
  case: Case,
  at: Size,
  course: CourseId,
  equivalences: Equivalences,
  count: Size,
) -> Bool {
  require at < count <= case.transcript.size

  competes(case, at, course, equivalences) and every other in 0..count {
    if competes(case, other, course, equivalences) { is_ahead(case, at, other) }
  }
}

spec fn wins(case: Case, at: Size, equivalences: Equivalences) -> Bool {
  require at < case.transcript.size

  leads(case, at, case.transcript[at].course.id, equivalences, case.transcript.size)
}

// Of such a student's courses that count as the same one of ours, just the winner is accepted.
pub proof fn only_winners_are_accepted(case: Case, audit: Audit, equivalences: Equivalences) {
  require is_simple(case, equivalences) and audit.is_right(case, equivalences)
  claim every at, attempt in case.transcript {
    audit.splits[at].refused == if wins(case, at, equivalences) { 0 } else { attempt.credits }
  }

  prove every at in 0..case.transcript.size {
    case.keeps(at, audit.awarded, equivalences) == wins(case, at, equivalences)
  } by {
    is_kept_if_it_wins(case, audit, equivalences, at)
  }
}

proof fn is_kept_if_it_wins(case: Case, audit: Audit, equivalences: Equivalences, at: Size) {
  require is_simple(case, equivalences) and audit.is_right(case, equivalences)
  require at < case.transcript.size
  claim case.keeps(at, audit.awarded, equivalences) == wins(case, at, equivalences)

  what_is_settled(case, audit.way(), equivalences)
  candidates_are_single(case, equivalences)
  prove every award: Award {
    if case.earns(award, equivalences) { has_one_chance(case, award, equivalences) }
  }

  spec course = case.transcript[at].course.id
  if case.refusal(at, equivalences) is none and code_of(course, equivalences) is some(counts_as) {
    prove case.earns(Award { lines: [at], counts_as }, equivalences)
    prove every other in 0..case.transcript.size {
      competes(case, other, course, equivalences)
        == case.earns(Award { lines: [other], counts_as }, equivalences)
    }

    prove any winner in audit.awarded { winner.counts_as == counts_as }
    prove every winner in audit.awarded {
      if winner.counts_as == counts_as {
        leads(case, winner.lines[0], course, equivalences, case.transcript.size)
      }
    }
  }
}

proof fn candidates_are_single(case: Case, equivalences: Equivalences) {
  require is_simple(case, equivalences)
  claim every award: Award {
    case.earns(award, equivalences)
      == (award.lines[0] < case.transcript.size
        and award.lines.size == 1
        and case.refusal(award.lines[0], equivalences) is none
        and code_of(case.transcript[award.lines[0]].course.id, equivalences) == award.counts_as)
  }
}
