// None of our courses gets credit twice, and a duplicate only loses to what did get it. This file
// only proves that.
import ./audit { Audit, Case, a_complete_set_earns, uses_no_refused_line }
import ./awards { Award, the_same_lines_are_equal }
import ./ways { Way }
import ./duplicates { is_settled, is_sole }
import ./equivalences { Equivalences }
import ./records { CourseId }

// Any credit that isn't a plain elective's is for one of our courses, which nothing else is
// awarded.
pub proof fn none_gets_credit_twice(case: Case, audit: Audit, equivalences: Equivalences) {
  require case.is_right(audit, equivalences)
  claim every a in audit.awarded {
    case.earns(a, equivalences) and every b in audit.awarded {
      a == b
        or (a.counts_as != b.counts_as
          and any line: Size { a.lines.has(line) != b.lines.has(line) })
    }
  }

  claim every pairing in audit.fit { audit.awarded.has(pairing.award) }
  claim every at, attempt in case.transcript {
    audit.splits[at].refused == attempt.credits
      or case.needs_no_award(attempt.course.id, equivalences)
      or any award in audit.awarded { award.lines.has(at) }
  }

  prove every a in audit.awarded {
    every b in audit.awarded {
      a.lines == b.lines or any line: Size { a.lines.has(line) != b.lines.has(line) }
    }
  } by {
    the_same_lines_are_equal(a.lines, b.lines)
  }
}

// A course is refused as a duplicate only if each of ours that it or its sets count as went to
// another course or set, which is accepted whole.
pub proof fn a_duplicate_has_an_accepted_winner(
  case: Case,
  audit: Audit,
  equivalences: Equivalences,
  lost: Award,
  at: Size,
) {
  require case.is_right(audit, equivalences)
    and case.earns(lost, equivalences)
    and lost.lines.has(at)
  require at < case.transcript.size and not case.keeps(at, audit.awarded, equivalences)
  claim any winner in audit.awarded {
    winner.counts_as == lost.counts_as and not winner.lines.has(at) and every line: Size {
      if winner.lines.has(line) {
        line < case.transcript.size and audit.splits[line].refused == 0
      }
    }
  }

  uses_no_refused_line(case, lost, equivalences, at)
  prove every winner in audit.awarded {
    every line: Size {
      if winner.lines.has(line) {
        line < case.transcript.size and audit.splits[line].refused == 0
      }
    }
  } by {
    uses_no_refused_line(case, winner, equivalences, line)
  }
}

// And there's always such a course of ours, so each duplicate has a winner to name.
pub proof fn a_duplicate_counts_as_ours(case: Case, equivalences: Equivalences, at: Size) {
  require at < case.transcript.size and case.refusal(at, equivalences) is none
  require not case.needs_no_award(case.transcript[at].course.id, equivalences)
  claim any award: Award { case.earns(award, equivalences) and award.lines.has(at) }

  spec course = case.transcript[at].course.id
  spec set = equivalences.sets_with(course)
    .first_where(it => case.completes(it) and it.counts_as is not none)
  if equivalences.codes_for(course).first() is some(counts_as) {
    prove case.earns(Award { lines: [at], counts_as }, equivalences)
  } else if set is some(complete) {
    a_complete_set_earns(case, complete, equivalences, course)
  }
}

// Most students have no complete set, and no course that counts as two of ours.
spec fn is_simple(case: Case, equivalences: Equivalences) -> Bool {
  not case.has_complete_set(equivalences)
    and every attempt in case.transcript { equivalences.codes_for(attempt.course.id).size <= 1 }
}

spec fn code_of(course: CourseId, equivalences: Equivalences) -> Text? {
  equivalences.codes_for(course).first()
}

// Whether a line has none of the other reasons to be refused, and is for this course or for one
// that counts as the same one of ours.
spec fn competes(case: Case, at: Size, course: CourseId, equivalences: Equivalences) -> Bool {
  require at < case.transcript.size

  case.refusal(at, equivalences) is none
    and are_alike(case.transcript[at].course.id, course, equivalences)
}

spec fn are_alike(a: CourseId, b: CourseId, equivalences: Equivalences) -> Bool {
  a == b
    or (code_of(a, equivalences) is not none
      and code_of(a, equivalences) == code_of(b, equivalences))
}

// Whether a line has the most credits of those that compete, and is the first of equals, among the
// first `count` lines.
spec fn leads(
  case: Case,
  at: Size,
  course: CourseId,
  equivalences: Equivalences,
  count: Size,
) -> Bool {
  require at < count <= case.transcript.size

  competes(case, at, course, equivalences) and every other in 0..count {
    if competes(case, other, course, equivalences) {
      (mine, theirs) = (case.transcript[at].credits, case.transcript[other].credits)
      if other < at { theirs < mine } else { theirs <= mine }
    }
  }
}

spec fn wins(case: Case, at: Size, equivalences: Equivalences) -> Bool {
  require at < case.transcript.size

  leads(case, at, case.transcript[at].course.id, equivalences, case.transcript.size)
}

// Of such a student's courses that count as the same one of ours, just the winner is accepted.
pub proof fn only_winners_are_accepted(case: Case, audit: Audit, equivalences: Equivalences) {
  require is_simple(case, equivalences) and case.is_right(audit, equivalences)
  claim every at, attempt in case.transcript {
    audit.splits[at].refused == if wins(case, at, equivalences) { 0 } else { attempt.credits }
  }

  prove every candidates: List<Award> {
    if case.are_candidates(candidates, equivalences)
        and is_settled(
          Way { fit: audit.fit, awarded: audit.awarded },
          candidates,
          case.degree,
          case.transcript,
          case.stakes(equivalences),
        ) {
      every at in 0..case.transcript.size {
        case.keeps(at, audit.awarded, equivalences) == wins(case, at, equivalences)
      }
    }
  } by {
    prove every at in 0..case.transcript.size {
      case.keeps(at, audit.awarded, equivalences) == wins(case, at, equivalences)
    } by {
      is_kept_if_it_wins(
        case,
        Way { fit: audit.fit, awarded: audit.awarded },
        candidates,
        equivalences,
        at,
      )
    }
  }
}

proof fn is_kept_if_it_wins(
  case: Case,
  way: Way,
  candidates: List<Award>,
  equivalences: Equivalences,
  at: Size,
) {
  require is_simple(case, equivalences)
    and case.are_candidates(candidates, equivalences)
    and at < case.transcript.size
  require is_settled(way, candidates, case.degree, case.transcript, case.stakes(equivalences))
  claim case.keeps(at, way.awarded, equivalences) == wins(case, at, equivalences)

  candidates_are_single(case, equivalences)
  prove every award in candidates { is_sole(award, candidates) }
  spec course = case.transcript[at].course.id
  if case.refusal(at, equivalences) is none and code_of(course, equivalences) is some(counts_as) {
    spec own = Award { lines: [at], counts_as }
    prove candidates.has(own)
    prove every other in 0..case.transcript.size {
      competes(case, other, course, equivalences)
        == candidates.has(Award { lines: [other], counts_as })
    }

    prove any winner in way.awarded { winner.counts_as == counts_as }
    prove every winner in way.awarded {
      if winner.counts_as == counts_as {
        leads(case, winner.lines[0], course, equivalences, case.transcript.size)
      }
    }
  }
}

proof fn candidates_are_single(case: Case, equivalences: Equivalences) {
  require is_simple(case, equivalences)
  claim every award: Award {
    case.earns(award, equivalences)
      == (award.lines[0] < case.transcript.size
        and award.lines.size == 1
        and case.refusal(award.lines[0], equivalences) is none
        and code_of(case.transcript[award.lines[0]].course.id, equivalences) == award.counts_as)
  }
}
