// Most students have no complete set, and no course that counts as two of ours. For them no
// duplicate is ever kept, and another line never lowers the credits accepted. This file only proves
// that.
import ./audit { Audit, Case, award_in, keeps_any }
import ./credits { Credits }
import ./duplicates { Award, Duplicate, are_settled, is_duplicate }
import ./equivalences { Equivalences }
import ./fit { Pairing }
import ./records { CourseId }

spec fn is_simple(case: Case, equivalences: Equivalences) -> Bool {
  not case.has_complete_set(equivalences)
    and every attempt in case.transcript { equivalences.codes_for(attempt.course.id).size <= 1 }
}

spec fn code_of(course: CourseId, equivalences: Equivalences) -> Text? {
  equivalences.codes_for(course).first()
}

// Whether a line has none of the other reasons to be refused, and is for this course or for one
// that counts as the same one of ours.
spec fn competes(case: Case, at: Size, course: CourseId, equivalences: Equivalences) -> Bool {
  require at < case.transcript.size

  case.refusal(at, equivalences) is none
    and are_alike(case.transcript[at].course.id, course, equivalences)
}

spec fn are_alike(a: CourseId, b: CourseId, equivalences: Equivalences) -> Bool {
  a == b
    or (code_of(a, equivalences) is not none
      and code_of(a, equivalences) == code_of(b, equivalences))
}

// Whether a line has the most credits of those that compete, and is the first of equals, among the
// first `count` lines.
spec fn leads(
  case: Case,
  at: Size,
  course: CourseId,
  equivalences: Equivalences,
  count: Size,
) -> Bool {
  require at < count <= case.transcript.size

  competes(case, at, course, equivalences) and every other in 0..count {
    if competes(case, other, course, equivalences) {
      (mine, theirs) = (case.transcript[at].credits, case.transcript[other].credits)
      if other < at { theirs < mine } else { theirs <= mine }
    }
  }
}

spec fn wins(case: Case, at: Size, equivalences: Equivalences) -> Bool {
  require at < case.transcript.size

  leads(case, at, case.transcript[at].course.id, equivalences, case.transcript.size)
}

proof fn one_leads(case: Case, course: CourseId, equivalences: Equivalences, count: Size) {
  require count <= case.transcript.size
  claim if any at in 0..count { competes(case, at, course, equivalences) } {
    any at in 0..count { leads(case, at, course, equivalences, count) }
  }

  if count > 0 { one_leads(case, course, equivalences, count - 1) }
}

// Of the courses that count as the same one of ours, just the winner is accepted.
pub proof fn only_winners_are_accepted(case: Case, audit: Audit, equivalences: Equivalences) {
  require is_simple(case, equivalences) and case.is_right(audit, equivalences)
  claim every at, attempt in case.transcript {
    audit.splits[at].refused == if wins(case, at, equivalences) { 0 } else { attempt.credits }
  }

  losers_are_duplicates(case, audit.duplicates, equivalences)
  none_is_kept(case, audit, equivalences)
}

proof fn awards_are_single(case: Case, equivalences: Equivalences) {
  require is_simple(case, equivalences)
  claim every award: Award {
    case.earns(award, equivalences)
      == (award.course < case.transcript.size
        and award.partners.is_empty()
        and case.refusal(award.course, equivalences) is none
        and code_of(case.transcript[award.course].course.id, equivalences) == award.counts_as)
  }
}

proof fn losers_are_duplicates(case: Case, duplicates: [Duplicate], equivalences: Equivalences) {
  require is_simple(case, equivalences) and case.are_duplicates(duplicates, equivalences)
  claim every at in 0..case.transcript.size {
    is_duplicate(at, duplicates)
      == (case.refusal(at, equivalences) is none and not wins(case, at, equivalences))
  }

  awards_are_single(case, equivalences)
  prove every it in duplicates {
    it.line < case.transcript.size
      and case.refusal(it.line, equivalences) is none
      and not wins(case, it.line, equivalences)
  }

  prove every a in 0..case.transcript.size {
    every b in 0..case.transcript.size {
      if a != b
          and case.refusal(a, equivalences) is none
          and competes(case, b, case.transcript[a].course.id, equivalences) {
        is_duplicate(a, duplicates) or is_duplicate(b, duplicates)
      }
    }
  } by {
    one_of_two_is_a_duplicate(case, duplicates, equivalences, a, b)
  }

  prove every at in 0..case.transcript.size {
    if case.refusal(at, equivalences) is none and not wins(case, at, equivalences) {
      is_duplicate(at, duplicates)
    }
  } by {
    one_leads(case, case.transcript[at].course.id, equivalences, case.transcript.size)
  }
}

proof fn one_of_two_is_a_duplicate(
  case: Case,
  duplicates: [Duplicate],
  equivalences: Equivalences,
  a: Size,
  b: Size,
) {
  require is_simple(case, equivalences) and case.are_duplicates(duplicates, equivalences)
  require a < case.transcript.size and b < case.transcript.size and a != b
  require case.refusal(a, equivalences) is none
    and competes(case, b, case.transcript[a].course.id, equivalences)
  claim is_duplicate(a, duplicates) or is_duplicate(b, duplicates)

  awards_are_single(case, equivalences)
  prove case.transcript[a].course.id != case.transcript[b].course.id
  if code_of(case.transcript[a].course.id, equivalences) is some(counts_as) {
    prove case.earns(Award { course: a, counts_as }, equivalences)
    prove case.earns(Award { course: b, counts_as }, equivalences)
  }
}

// Each duplicate's winner could take its place in the fit, so no requirement needs it.
proof fn none_is_kept(case: Case, audit: Audit, equivalences: Equivalences) {
  require is_simple(case, equivalences) and case.is_right(audit, equivalences)
  claim not keeps_any(audit.fit, audit.duplicates)

  awards_are_single(case, equivalences)
  spec rival = audit.fit.map(it => by_winner(it, audit.duplicates))
  prove every it in audit.fit {
    case.allows(by_winner(it, audit.duplicates), equivalences)
      and not is_duplicate(by_winner(it, audit.duplicates).course, audit.duplicates)
  }

  prove case.allows_fit(rival, equivalences)
  prove not keeps_any(rival, audit.duplicates)
}

spec fn by_winner(pairing: Pairing, duplicates: [Duplicate]) -> Pairing {
  duplicate = duplicates.first_where(it => it.line == pairing.course) else return pairing
  Pairing { ..pairing, course: duplicate.winner.course }
}

// Another line, wherever it goes in such a transcript, never lowers the credits accepted.
pub proof fn another_line_accepts_no_less(
  case: Case,
  longer: Case,
  added: Size,
  equivalences: Equivalences,
  before: Audit,
  after: Audit,
) {
  require added < longer.transcript.size and longer.transcript.without(added) == case.transcript
  require is_simple(longer, equivalences)
  require case.is_right(before, equivalences) and longer.is_right(after, equivalences)
  claim after.total.accepted() >= before.total.accepted()

  prove is_simple(case, equivalences)

  only_winners_are_accepted(case, before, equivalences)
  only_winners_are_accepted(longer, after, equivalences)
  wins_add_up(case, before, equivalences, case.transcript.size)
  wins_add_up(longer, after, equivalences, longer.transcript.size)

  spec course = longer.transcript[added].course.id
  spec size = longer.transcript.size
  one_leads(longer, course, equivalences, size)
  spec best = range_list(0, size).first_where(at => leads(longer, at, course, equivalences, size))
  if best is some(at) {
    changes_one_winner(case, longer, added, equivalences, at, size - 1)
  } else {
    changes_one_winner(case, longer, added, equivalences, added, size - 1)
  }
}

// The credits of the winners among the first `count` lines.
spec fn won(case: Case, equivalences: Equivalences, count: Size) -> Credits {
  require count <= case.transcript.size

  range_list(0, count).sum(at => won_on(case, at, equivalences))
}

spec fn won_on(case: Case, at: Size, equivalences: Equivalences) -> Credits {
  require at < case.transcript.size

  if wins(case, at, equivalences) { case.transcript[at].credits } else { 0 }
}

proof fn wins_add_up(case: Case, audit: Audit, equivalences: Equivalences, count: Size) {
  require count <= case.transcript.size and audit.splits.size == case.transcript.size
  require every at, attempt in case.transcript {
    audit.splits[at].refused == if wins(case, at, equivalences) { 0 } else { attempt.credits }
  }

  claim won(case, equivalences, count)
    == case.transcript[..count].sum(it => it.credits) - audit.splits[..count].sum(it => it.refused)

  if count > 0 { wins_add_up(case, audit, equivalences, count - 1) }
}

// Only the lines that compete with the added one are affected. One of them won at most, and `best`
// now wins for as much, if any competes.
proof fn changes_one_winner(
  case: Case,
  longer: Case,
  added: Size,
  equivalences: Equivalences,
  best: Size,
  count: Size,
) {
  require added < longer.transcript.size and longer.transcript.without(added) == case.transcript
  require is_simple(case, equivalences) and is_simple(longer, equivalences)
  require best < longer.transcript.size and count <= case.transcript.size
  require is_best_for(longer, best, longer.transcript[added].course.id, equivalences)

  spec course = longer.transcript[added].course.id
  spec end = if added <= count { count + 1 } else { count }
  spec prize = won_on(longer, best, equivalences)
  spec had_winner = any at in 0..count {
    leads(case, at, course, equivalences, case.transcript.size)
  }

  claim won(case, equivalences, count) + (if best < end { prize } else { 0 })
    <= won(longer, equivalences, end) + (if had_winner { prize } else { 0 })

  if count > 0 {
    changes_one_winner(case, longer, added, equivalences, best, count - 1)
    changes_one_line(case, longer, added, equivalences, best, count - 1)
  }
}

spec fn is_best_for(case: Case, best: Size, course: CourseId, equivalences: Equivalences) -> Bool {
  require best < case.transcript.size

  are_alike(case.transcript[best].course.id, course, equivalences)
    and every at in 0..case.transcript.size {
      if competes(case, at, course, equivalences) {
        case.transcript[at].credits <= won_on(case, best, equivalences)
      }
    }
}

proof fn changes_one_line(
  case: Case,
  longer: Case,
  added: Size,
  equivalences: Equivalences,
  best: Size,
  at: Size,
) {
  require added < longer.transcript.size and longer.transcript.without(added) == case.transcript
  require is_simple(case, equivalences) and is_simple(longer, equivalences)
  require best < longer.transcript.size and at < case.transcript.size
  require is_best_for(longer, best, longer.transcript[added].course.id, equivalences)

  spec course = longer.transcript[added].course.id
  spec moved = if at < added { at } else { at + 1 }
  claim if wins(case, at, equivalences) {
    if are_alike(case.transcript[at].course.id, course, equivalences) {
      case.transcript[at].credits <= won_on(longer, best, equivalences)
    } else {
      wins(longer, moved, equivalences)
    }
  }
}
