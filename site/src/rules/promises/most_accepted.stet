// An audit accepts the most credit that it can.
import ../audit { Audit, is_right_outcome }
import ../awards { Award }
import ../case { Case, uses_no_refused_line }
import ../equivalences { Equivalences }
import ../ways { Way, credit_among }
import ./settled { what_is_settled }

// No way that meets as many requirements accepts more credit than the audit does. Without a
// complete set, no way at all does.
pub proof fn no_way_accepts_more(case: Case, audit: Audit, equivalences: Equivalences, other: Way) {
  require audit.is_right(case, equivalences) and case.allows_way(other, equivalences)
  require other.fit.size >= audit.fit.size or not case.has_complete_set(equivalences)
  claim kept(case, other.awarded, equivalences, case.transcript.size)
    <= audit.total.accepted().units

  what_is_settled(case, audit.way(), equivalences)
  accepted_is_kept(case, audit, equivalences, case.transcript.size)

  // Both ways accept the same plain electives, so they differ only in what their awards win.
  kept_is_electives_and_stakes(case, audit.awarded, equivalences, case.transcript.size)
  kept_is_electives_and_stakes(case, other.awarded, equivalences, case.transcript.size)
}

// The credits that some awards would have accepted, in hundredths, among the first `count` lines.
pub spec fn kept(case: Case, awarded: [Award], equivalences: Equivalences, count: Size) -> Int {
  require count <= case.transcript.size

  if count == 0 { return 0 }
  kept(case, awarded, equivalences, count - 1) + kept_on(case, count - 1, awarded, equivalences)
}

pub spec fn kept_on(case: Case, at: Size, awarded: [Award], equivalences: Equivalences) -> Int {
  require at < case.transcript.size

  if case.keeps(at, awarded, equivalences) { case.transcript[at].credits.units } else { 0 }
}

pub proof fn accepted_is_kept(case: Case, audit: Audit, equivalences: Equivalences, count: Size) {
  require count <= case.transcript.size and audit.splits.size == case.transcript.size
  require every at, split in audit.splits {
    is_right_outcome(case, at, split, audit.fit, audit.awarded, equivalences)
  }

  claim kept(case, audit.awarded, equivalences, count)
    == case.transcript[..count].sum(it => it.credits).units
      - audit.splits[..count].sum(it => it.refused).units

  if count > 0 { accepted_is_kept(case, audit, equivalences, count - 1) }
}

proof fn kept_is_electives_and_stakes(
  case: Case,
  awarded: [Award],
  equivalences: Equivalences,
  count: Size,
) {
  require count <= case.transcript.size
    and every award in awarded { case.earns(award, equivalences) }
  claim kept(case, awarded, equivalences, count)
    == kept(case, [], equivalences, count) + credit_among(awarded, case.stakes(equivalences), count)

  if count > 0 {
    kept_is_electives_and_stakes(case, awarded, equivalences, count - 1)
    if awarded.first_where(it => it.lines.has(count - 1)) is some(award) {
      uses_no_refused_line(case, award, equivalences, count - 1)
    }
  }
}
