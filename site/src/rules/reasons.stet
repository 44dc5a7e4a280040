// What a student's sheet names, in saying why a course was refused. No figure depends on this.
import ./audit { Audit }
import ./awards { Award }
import ./case { Case }
import ./equivalences { Equivalence, Equivalences }
import ./ways { is_covered }

// The codes of a set's courses in which the student has no grade that transfers.
pub fn missing_from(case: Case, set: Equivalence) -> List<Text> {
  claim every code: Text {
    result.has(code) == (set.names(set.partner(code)) and not case.passed(set.partner(code)))
  }

  set.codes().filter(code => not case.has_passed(set.partner(code)))
}

// What's missing from the set that lacks fewest, and of equals the first.
pub fn fewest_missing(case: Case, sets: [Equivalence]) -> List<Text>? {
  sets.map(set => missing_from(case, set)).min_by(missing => missing.size)
}

// If a line is refused as a duplicate, this is the best of those that got what it counts as.
pub fn winner_over(case: Case, at: Size, audit: Audit, equivalences: Equivalences) -> Award? {
  if is_covered(at, audit.awarded) or case.is_elective(at, equivalences) { return none }
  lost = case.candidates(equivalences).filter(it => it.lines.has(at))
  audit.awarded
    .filter(winner => lost.any(it => it.counts_as == winner.counts_as))
    .min_by(winner => winner.rank(case.credits()))
}
