// Decides which course gets the credit, where several count as the same one of ours.
//
// A student's candidates (awards.stet) can be settled in many ways (ways.stet), and `settle` takes
// one in four steps:
//
// 1. fit.stet finds how many requirements a way can meet.
// 2. most_credit.stet finds the most credit that such a way can accept, which is the goal. It shows
//    that no way accepts more by the prices that prices.stet puts on our courses.
// 3. choosing.stet proposes a way that reaches the goal, by the rule for ties.
// 4. The small check here decides whether to believe it.
import ./awards { Award, is_set }
import ./ways {
  Way, asks_for, awarded_with, credit_among, credit_of, is_covered, is_decided,
  more_awards_are_worth_no_less,
}
import ./choosing { Choice, options_among }
import ./fit { Pairing, best_fit, has_no_clash, is_valid }
import ./most_credit { Contest }
import ./records { Degree }

pub spec fn is_settled(way: Way, candidates: [Award], contest: Contest) -> Bool {
  Contest { degree, credits, stakes } = contest
  way.is_among(candidates, degree)
    // Nothing is refused while one of ours that it counts as goes to nobody.
    and (every award in candidates { is_decided(award, way.awarded) })
    and (every winner in way.awarded {
      every loser in candidates { is_in_order(winner, loser, candidates, credits) }
    })
    // No way that meets as many requirements is worth more. Without a set, no way at all is.
    and every other: Way {
      if other.is_among(candidates, degree)
          and (other.fit.size >= way.fit.size or not candidates.any(it => is_set(it.lines))) {
        credit_among(other.awarded, stakes, stakes.size)
          <= credit_among(way.awarded, stakes, stakes.size)
      }
    }
}

// Between courses that count as the same one of ours, and in no other way, it goes to the one with
// the most credits, and of equals the first.
spec fn is_in_order(winner: Award, loser: Award, candidates: [Award], credits: [Int]) -> Bool {
  if winner.counts_as == loser.counts_as
      and is_sole(winner, candidates)
      and is_sole(loser, candidates) {
    (more, less) = (units_on(winner.lines[0], credits), units_on(loser.lines[0], credits))
    more > less or (more == less and winner.lines[0] <= loser.lines[0])
  } else {
    true
  }
}

spec fn units_on(line: Size, credits: [Int]) -> Int { credits.get(line) else 0 }

pub fn is_sole(award: Award, candidates: [Award]) -> Bool {
  claim result
    == (award.lines.size == 1
      and every other in candidates { other == award or not other.lines.has(award.lines[0]) })

  not is_set(award.lines) and candidates.all(it => not it.lines.has(award.lines[0]) or it == award)
}

pub spec fn is_largest(fit: [Pairing], candidates: [Award], degree: Degree) -> Bool {
  every other: List<Pairing> {
    if has_no_clash(other)
        and every it in other { candidates.has(it.award) and asks_for(degree, it) } {
      other.size <= fit.size
    }
  }
}

// Takes a way that meets the most requirements, and then accepts the most credit.
pub fn settle(candidates: [Award], contest: Contest, earlier: [Pairing]) -> Way {
  proved require contest.knows(candidates)
  claim is_settled(result, candidates, contest)
  claim is_largest(result.fit, candidates, contest.degree)

  ranked = candidates.sorted_by(it => it.rank(contest.credits))
  prove every award: Award { ranked.has(award) == candidates.has(award) }
  options = options_among(ranked, contest)
  first = best_fit(options, contest.credits, [])
  goal = goal_for(ranked, contest, first)
  proposed = Choice { contest, ranked, options, first, goal }.propose(earlier)

  fit = proposed.fit
  if not is_valid(fit, options) or fit.size < first.size {
    panic("the search gave up a requirement")
  }

  awarded = awarded_with(fit, proposed.awarded.filter(it => candidates.has(it)) + candidates)
  if credit_of(awarded, contest.stakes) < goal { panic("the search gave up some credit") }
  if not are_in_order(awarded, candidates, contest.credits) {
    panic("the search broke a tie wrongly")
  }

  Way { fit, awarded }
}

// The most that a way can be worth, if it meets as many requirements as this largest fit.
fn goal_for(candidates: [Award], contest: Contest, fit: [Pairing]) -> Int {
  proved require contest.knows(candidates)
  claim contest.is_bound(
    result,
    candidates,
    if candidates.any(it => is_set(it.lines)) { fit.size } else { 0 },
  )

  all_credit = credit_of(candidates, contest.stakes)
  if credit_of(awarded_with(fit, candidates), contest.stakes) == all_credit {
    prove every way: Way {
      if way.is_among(candidates, contest.degree) {
        credit_among(way.awarded, contest.stakes, contest.stakes.size) <= all_credit
      }
    } by {
      more_awards_are_worth_no_less(way.awarded, candidates, contest.stakes, contest.stakes.size)
    }

    return all_credit
  }

  if candidates.any(it => is_set(it.lines)) {
    contest.most_credit(candidates, fit, 0)
  } else {
    contest.credit_bound(candidates)
  }
}

fn are_in_order(awarded: [Award], candidates: [Award], credits: [Int]) -> Bool {
  claim if result {
    every winner in awarded {
      every loser in candidates { is_in_order(winner, loser, candidates, credits) }
    }
  }

  awarded.all(winner => candidates.all(loser => {
    loser.counts_as != winner.counts_as
      or (credits[winner.lines[0]], loser.lines[0]) >= (credits[loser.lines[0]], winner.lines[0])
      or not (is_sole(winner, candidates) and is_sole(loser, candidates))
  }))
}

// Rivals are candidates for the same one of our courses.
pub fn has_rivals(candidates: [Award]) -> Bool {
  claim result or candidates.all_distinct(it => it.counts_as)

  for at, award in candidates {
    if candidates[..at].any(it => it.counts_as == award.counts_as) { return true }
  }

  false
}

// If nothing has a rival, any fit leaves an award for everything else, so there's nothing to
// settle.
pub proof fn no_rivals_are_settled(way: Way, candidates: [Award], contest: Contest) {
  require candidates.all_distinct(it => it.counts_as)
    and every stake in contest.stakes { stake >= 0 }
  require way.is_among(candidates, contest.degree)
    and every award in candidates { is_decided(award, way.awarded) }
  claim is_settled(way, candidates, contest)

  spec stakes = contest.stakes

  // Every line that any way could cover is covered.
  prove every award in candidates {
    every line: Size {
      if award.lines.has(line) { is_covered(line, way.awarded) }
    }
  }

  // So no other way is worth more.
  prove every other: Way {
    if other.is_among(candidates, contest.degree) {
      credit_among(other.awarded, stakes, stakes.size)
        <= credit_among(way.awarded, stakes, stakes.size)
    }
  } by {
    more_awards_are_worth_no_less(other.awarded, way.awarded, stakes, stakes.size)
  }
}
