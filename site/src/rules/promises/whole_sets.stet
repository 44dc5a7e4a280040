// A set counts whole, or not at all.
import ../audit { Audit }
import ../awards { is_set }
import ../case { Case, one_pass_is_best, uses_no_refused_line }
import ../equivalences { Equivalence, Equivalences }
import ../records { CourseId }

// A requirement is met by a course that counts as it alone, or by the whole of a set.
pub proof fn a_set_counts_whole(case: Case, audit: Audit, equivalences: Equivalences, at: Size) {
  require audit.is_right(case, equivalences) and at < audit.fit.size

  spec pairing = audit.fit[at]
  spec first = case.transcript[pairing.award.lines[0]].course.id
  claim (not is_set(pairing.award.lines)
      and equivalences.codes_for(first).has(pairing.award.counts_as))
    or any set in equivalences.sets_with(first) {
      set.counts_as == pairing.award.counts_as and every course: CourseId {
        if set.names(course) { spends_whole(case, course, at, audit) }
      }
    }

  if equivalences.sets_with(first).first_where(it => case.counts_by(pairing.award, it))
      is some(set) {
    prove every course: CourseId {
      if set.names(course) { spends_whole(case, course, at, audit) }
    } by {
      each_course_is_spent(case, audit, equivalences, at, set, course)
    }
  }
}

proof fn each_course_is_spent(
  case: Case,
  audit: Audit,
  equivalences: Equivalences,
  at: Size,
  set: Equivalence,
  course: CourseId,
) {
  require audit.is_right(case, equivalences) and at < audit.fit.size
  require case.counts_by(audit.fit[at].award, set) and set.names(course)
  claim spends_whole(case, course, at, audit)

  spec size = case.transcript.size
  one_pass_is_best(case, course, size)
  prove every line in 0..size {
    if case.transcript[line].course.id == course and case.is_best_pass(line, size) {
      audit.fit[at].award.lines.has(line)
        and audit.splits[line].required == case.transcript[line].credits
    }
  }

  prove every line in 0..size {
    every other in audit.fit {
      if other.award.lines.has(line) { case.is_best_pass(line, size) }
    }
  } by {
    uses_no_refused_line(case, other.award, equivalences, line)
  }
}

// Whether a course was passed, and has all of that pass's credits required for this pairing of the
// fit, while no line of it is used in any other.
spec fn spends_whole(case: Case, course: CourseId, at: Size, audit: Audit) -> Bool {
  require at < audit.fit.size and audit.splits.size == case.transcript.size

  (any line in 0..case.transcript.size {
    case.passes(line, course)
      and audit.fit[at].award.lines.has(line)
      and audit.splits[line].required == case.transcript[line].credits
  })
    and every line, attempt in case.transcript {
      every other_at, other in audit.fit {
        attempt.course.id != course or other_at == at or not other.award.lines.has(line)
      }
    }
}
