// What it means for a student that their duplicates are settled. duplicates.stet says it of a list
// of candidates, and this is the one place where a proof has to look at that list.
import ../audit { contest_in, settles }
import ../awards { Award, is_set }
import ../case { Case }
import ../duplicates { is_settled, is_sole }
import ../equivalences { Equivalences }
import ../ways { Way, credit_among }

pub proof fn what_is_settled(case: Case, way: Way, equivalences: Equivalences) {
  require settles(case, way, equivalences)
  claim wins_the_most(case, way, equivalences) and follows_credits(case, way, equivalences)

  prove every candidates: List<Award> {
    if case.are_candidates(candidates, equivalences)
        and is_settled(way, candidates, contest_in(case, equivalences)) {
      wins_the_most(case, way, equivalences) and follows_credits(case, way, equivalences)
    }
  } by {
    what_is_settled_among(case, way, equivalences, candidates)
  }
}

proof fn what_is_settled_among(
  case: Case,
  way: Way,
  equivalences: Equivalences,
  candidates: List<Award>,
) {
  require case.are_candidates(candidates, equivalences)
  require is_settled(way, candidates, contest_in(case, equivalences))
  claim wins_the_most(case, way, equivalences)
  claim follows_credits(case, way, equivalences)

  prove case.has_complete_set(equivalences) or not candidates.any(it => is_set(it.lines))
  prove every other: Way {
    if case.allows_way(other, equivalences) { other.is_among(candidates, case.degree) }
  }

  prove every award in candidates {
    if has_one_chance(case, award, equivalences) { is_sole(award, candidates) }
  }
}

// No way that meets as many requirements wins more credit. Without a complete set, no way does.
pub spec fn wins_the_most(case: Case, way: Way, equivalences: Equivalences) -> Bool {
  stakes = case.stakes(equivalences)
  every other: Way {
    if case.allows_way(other, equivalences)
        and (other.fit.size >= way.fit.size or not case.has_complete_set(equivalences)) {
      credit_among(other.awarded, stakes, stakes.size)
        <= credit_among(way.awarded, stakes, stakes.size)
    }
  }
}

// Between rivals that count in no other way, the one that's ahead wins.
pub spec fn follows_credits(case: Case, way: Way, equivalences: Equivalences) -> Bool {
  every winner in way.awarded {
    every loser: Award {
      if winner.counts_as == loser.counts_as
          and has_one_chance(case, winner, equivalences)
          and has_one_chance(case, loser, equivalences) {
        is_ahead(case, winner.lines[0], loser.lines[0])
      }
    }
  }
}

// Whether an award is for a single course, and is all that the course could be awarded.
pub spec fn has_one_chance(case: Case, award: Award, equivalences: Equivalences) -> Bool {
  case.earns(award, equivalences) and not is_set(award.lines) and every other: Award {
    if case.earns(other, equivalences) and other.lines.has(award.lines[0]) { other == award }
  }
}

// Whether a line has more credits than another, or as many and is no later.
pub spec fn is_ahead(case: Case, at: Size, other: Size) -> Bool {
  require at < case.transcript.size and other < case.transcript.size

  (mine, theirs) = (case.transcript[at].credits, case.transcript[other].credits)
  if other < at { theirs < mine } else { theirs <= mine }
}
