// None of our courses gets credit twice, and a duplicate only loses to what did get it.
import ../audit { Audit }
import ../awards { Award, the_same_lines_are_equal }
import ../case { Case, a_complete_set_earns, uses_no_refused_line }
import ../equivalences { Equivalences }

// Any credit that isn't a plain elective's is for one of our courses, which nothing else is
// awarded.
pub proof fn none_gets_credit_twice(case: Case, audit: Audit, equivalences: Equivalences) {
  require audit.is_right(case, equivalences)
  claim every a in audit.awarded {
    case.earns(a, equivalences) and every b in audit.awarded {
      a == b
        or (a.counts_as != b.counts_as
          and any line: Size { a.lines.has(line) != b.lines.has(line) })
    }
  }

  claim every pairing in audit.fit { audit.awarded.has(pairing.award) }
  claim every at, attempt in case.transcript {
    audit.splits[at].refused == attempt.credits
      or case.needs_no_award(attempt.course.id, equivalences)
      or any award in audit.awarded { award.lines.has(at) }
  }

  prove every a in audit.awarded {
    every b in audit.awarded {
      a.lines == b.lines or any line: Size { a.lines.has(line) != b.lines.has(line) }
    }
  } by {
    the_same_lines_are_equal(a.lines, b.lines)
  }
}

// A course is refused as a duplicate only if each of ours that it or its sets count as went to
// another course or set, which is accepted whole.
pub proof fn a_duplicate_has_an_accepted_winner(
  case: Case,
  audit: Audit,
  equivalences: Equivalences,
  lost: Award,
  at: Size,
) {
  require audit.is_right(case, equivalences)
    and case.earns(lost, equivalences)
    and lost.lines.has(at)
  require at < case.transcript.size and not case.keeps(at, audit.awarded, equivalences)
  claim any winner in audit.awarded {
    winner.counts_as == lost.counts_as and not winner.lines.has(at) and every line: Size {
      if winner.lines.has(line) {
        line < case.transcript.size and audit.splits[line].refused == 0
      }
    }
  }

  uses_no_refused_line(case, lost, equivalences, at)
  prove every winner in audit.awarded {
    every line: Size {
      if winner.lines.has(line) {
        line < case.transcript.size and audit.splits[line].refused == 0
      }
    }
  } by {
    uses_no_refused_line(case, winner, equivalences, line)
  }
}

// And there's always such a course of ours, so each duplicate has a winner to name.
pub proof fn a_duplicate_counts_as_ours(case: Case, equivalences: Equivalences, at: Size) {
  require at < case.transcript.size and case.refusal(at, equivalences) is none
  require not case.needs_no_award(case.transcript[at].course.id, equivalences)
  claim any award: Award { case.earns(award, equivalences) and award.lines.has(at) }

  spec course = case.transcript[at].course.id
  spec set = equivalences.sets_with(course)
    .first_where(it => case.completes(it) and it.counts_as is not none)
  if equivalences.codes_for(course).first() is some(counts_as) {
    prove case.earns(Award { lines: [at], counts_as }, equivalences)
  } else if set is some(complete) {
    a_complete_set_earns(case, complete, equivalences, course)
  }
}
