// For most students, each of our courses simply goes to the course with the most credits.
import ../audit { Audit }
import ../awards { Award }
import ../case { Case }
import ../duplicates { is_settled, is_sole }
import ../equivalences { Equivalences }
import ../records { CourseId }
import ../ways { Way }

// Most students have no complete set, and no course that counts as two of ours.
spec fn is_simple(case: Case, equivalences: Equivalences) -> Bool {
  not case.has_complete_set(equivalences)
    and every attempt in case.transcript { equivalences.codes_for(attempt.course.id).size <= 1 }
}

spec fn code_of(course: CourseId, equivalences: Equivalences) -> Text? {
  equivalences.codes_for(course).first()
}

// Whether a line has none of the other reasons to be refused, and is for this course or for one
// that counts as the same one of ours.
spec fn competes(case: Case, at: Size, course: CourseId, equivalences: Equivalences) -> Bool {
  require at < case.transcript.size

  case.refusal(at, equivalences) is none
    and are_alike(case.transcript[at].course.id, course, equivalences)
}

spec fn are_alike(a: CourseId, b: CourseId, equivalences: Equivalences) -> Bool {
  a == b
    or (code_of(a, equivalences) is not none
      and code_of(a, equivalences) == code_of(b, equivalences))
}

// Whether a line has the most credits of those that compete, and is the first of equals, among the
// first `count` lines.
spec fn leads(
  case: Case,
  at: Size,
  course: CourseId,
  equivalences: Equivalences,
  count: Size,
) -> Bool {
  require at < count <= case.transcript.size

  competes(case, at, course, equivalences) and every other in 0..count {
    if competes(case, other, course, equivalences) {
      (mine, theirs) = (case.transcript[at].credits, case.transcript[other].credits)
      if other < at { theirs < mine } else { theirs <= mine }
    }
  }
}

spec fn wins(case: Case, at: Size, equivalences: Equivalences) -> Bool {
  require at < case.transcript.size

  leads(case, at, case.transcript[at].course.id, equivalences, case.transcript.size)
}

// Of such a student's courses that count as the same one of ours, just the winner is accepted.
pub proof fn only_winners_are_accepted(case: Case, audit: Audit, equivalences: Equivalences) {
  require is_simple(case, equivalences) and audit.is_right(case, equivalences)
  claim every at, attempt in case.transcript {
    audit.splits[at].refused == if wins(case, at, equivalences) { 0 } else { attempt.credits }
  }

  prove every candidates: List<Award> {
    if case.are_candidates(candidates, equivalences)
        and is_settled(
          Way { fit: audit.fit, awarded: audit.awarded },
          candidates,
          case.degree,
          case.transcript,
          case.stakes(equivalences),
        ) {
      every at in 0..case.transcript.size {
        case.keeps(at, audit.awarded, equivalences) == wins(case, at, equivalences)
      }
    }
  } by {
    prove every at in 0..case.transcript.size {
      case.keeps(at, audit.awarded, equivalences) == wins(case, at, equivalences)
    } by {
      is_kept_if_it_wins(
        case,
        Way { fit: audit.fit, awarded: audit.awarded },
        candidates,
        equivalences,
        at,
      )
    }
  }
}

proof fn is_kept_if_it_wins(
  case: Case,
  way: Way,
  candidates: List<Award>,
  equivalences: Equivalences,
  at: Size,
) {
  require is_simple(case, equivalences)
    and case.are_candidates(candidates, equivalences)
    and at < case.transcript.size
  require is_settled(way, candidates, case.degree, case.transcript, case.stakes(equivalences))
  claim case.keeps(at, way.awarded, equivalences) == wins(case, at, equivalences)

  candidates_are_single(case, equivalences)
  prove every award in candidates { is_sole(award, candidates) }
  spec course = case.transcript[at].course.id
  if case.refusal(at, equivalences) is none and code_of(course, equivalences) is some(counts_as) {
    spec own = Award { lines: [at], counts_as }
    prove candidates.has(own)
    prove every other in 0..case.transcript.size {
      competes(case, other, course, equivalences)
        == candidates.has(Award { lines: [other], counts_as })
    }

    prove any winner in way.awarded { winner.counts_as == counts_as }
    prove every winner in way.awarded {
      if winner.counts_as == counts_as {
        leads(case, winner.lines[0], course, equivalences, case.transcript.size)
      }
    }
  }
}

proof fn candidates_are_single(case: Case, equivalences: Equivalences) {
  require is_simple(case, equivalences)
  claim every award: Award {
    case.earns(award, equivalences)
      == (award.lines[0] < case.transcript.size
        and award.lines.size == 1
        and case.refusal(award.lines[0], equivalences) is none
        and code_of(case.transcript[award.lines[0]].course.id, equivalences) == award.counts_as)
  }
}
