// Decides which course gets the credit, where several count as the same one of ours. choosing.stet
// proposes a way, and the small check here decides.
import ./awards { Award, is_set }
import ./ways {
  Way, asks_for, awarded_with, credit_among, credit_of, is_covered, is_decided,
  more_awards_are_worth_no_less,
}
import ./choosing { Choice, options_among }
import ./fit { Pairing, best_fit, has_no_clash, is_valid }
import ./most_credit { Contest }
import ./records { Attempt, Degree }

pub spec fn is_settled(
  way: Way,
  awards: [Award],
  degree: Degree,
  transcript: [Attempt],
  stakes: [Int],
) -> Bool {
  way.is_among(awards, degree)
    // Nothing is refused while one of ours that it counts as goes to nobody.
    and (every award in awards { is_decided(award, way.awarded) })
    and (every winner in way.awarded {
      every loser in awards { is_in_order(winner, loser, awards, transcript) }
    })
    // No way that meets as many requirements is worth more. Without a set, no way at all is.
    and every rival: Way {
      if rival.is_among(awards, degree)
          and (rival.fit.size >= way.fit.size or not awards.any(it => is_set(it.lines))) {
        credit_among(rival.awarded, stakes, stakes.size)
          <= credit_among(way.awarded, stakes, stakes.size)
      }
    }
}

// Between courses that count as the same one of ours, and in no other way, it goes to the one with
// the most credits, and of equals the first.
pub spec fn is_in_order(
  winner: Award,
  loser: Award,
  awards: [Award],
  transcript: [Attempt],
) -> Bool {
  if winner.counts_as == loser.counts_as and is_sole(winner, awards) and is_sole(loser, awards) {
    (more, less) = (units_on(winner.lines[0], transcript), units_on(loser.lines[0], transcript))
    more > less or (more == less and winner.lines[0] <= loser.lines[0])
  } else {
    true
  }
}

spec fn units_on(line: Size, transcript: [Attempt]) -> Int {
  transcript.get(line)?.credits.units else 0
}

pub fn is_sole(award: Award, awards: [Award]) -> Bool {
  claim result
    == (award.lines.size == 1
      and every other in awards { other == award or not other.lines.has(award.lines[0]) })

  not is_set(award.lines) and awards.all(it => not it.lines.has(award.lines[0]) or it == award)
}

pub spec fn is_largest(fit: [Pairing], awards: [Award], degree: Degree) -> Bool {
  every rival: List<Pairing> {
    if has_no_clash(rival) and every it in rival { awards.has(it.award) and asks_for(degree, it) } {
      rival.size <= fit.size
    }
  }
}

// Takes a way that meets the most requirements, and then accepts the most credit.
pub fn settle(awards: [Award], contest: Contest, transcript: [Attempt], earlier: [Pairing]) -> Way {
  proved require contest.knows(awards)
  claim is_settled(result, awards, contest.degree, transcript, contest.stakes)
  claim is_largest(result.fit, awards, contest.degree)

  ranked = awards.sorted_by(it => it.rank(contest.credits))
  prove every award: Award { ranked.has(award) == awards.has(award) }
  options = options_among(ranked, contest)
  first = best_fit(options, contest.credits, [])
  goal = goal_for(ranked, contest, first)
  proposed = Choice { contest, ranked, options, first, goal }.propose(earlier)

  fit = proposed.fit
  if not is_valid(fit, options) or fit.size < first.size {
    panic("the search gave up a requirement")
  }

  awarded = awarded_with(fit, proposed.awarded.filter(it => awards.has(it)) + awards)
  if credit_of(awarded, contest.stakes) < goal { panic("the search gave up some credit") }
  if not are_in_order(awarded, awards, transcript) { panic("the search broke a tie wrongly") }
  Way { fit, awarded }
}

// The most that a way can be worth, if it meets as many requirements as this largest fit.
fn goal_for(awards: [Award], contest: Contest, fit: [Pairing]) -> Int {
  proved require contest.knows(awards)
  claim contest.is_limit(
    result,
    awards,
    if awards.any(it => is_set(it.lines)) { fit.size } else { 0 },
  )

  all_credit = credit_of(awards, contest.stakes)
  if credit_of(awarded_with(fit, awards), contest.stakes) == all_credit {
    prove every way: Way {
      if way.is_among(awards, contest.degree) {
        credit_among(way.awarded, contest.stakes, contest.stakes.size) <= all_credit
      }
    } by {
      more_awards_are_worth_no_less(way.awarded, awards, contest.stakes, contest.stakes.size)
    }

    return all_credit
  }

  if awards.any(it => is_set(it.lines)) {
    contest.most_credit(awards, fit, 0)
  } else {
    contest.ceiling(awards)
  }
}

fn are_in_order(awarded: [Award], awards: [Award], transcript: [Attempt]) -> Bool {
  claim if result {
    every winner in awarded {
      every loser in awards { is_in_order(winner, loser, awards, transcript) }
    }
  }

  awarded.all(winner => awards.all(loser => {
    loser.counts_as != winner.counts_as
      or (transcript[winner.lines[0]].credits, loser.lines[0])
        >= (transcript[loser.lines[0]].credits, winner.lines[0])
      or not (is_sole(winner, awards) and is_sole(loser, awards))
  }))
}

pub fn has_rivals(awards: [Award]) -> Bool {
  claim result or awards.all_distinct(it => it.counts_as)

  Set.of(awards.map(it => it.counts_as)).size != awards.size
}

// If nothing has a rival, any fit leaves an award for everything else, so there's nothing to
// settle.
pub proof fn no_rivals_are_settled(
  way: Way,
  awards: [Award],
  degree: Degree,
  transcript: [Attempt],
  stakes: [Int],
) {
  require awards.all_distinct(it => it.counts_as) and every stake in stakes { stake >= 0 }
  require way.is_among(awards, degree) and every award in awards { is_decided(award, way.awarded) }
  claim is_settled(way, awards, degree, transcript, stakes)

  // Every line that any way could cover is covered, so no other is worth more.
  prove every award in awards {
    every line: Size {
      if award.lines.has(line) { is_covered(line, way.awarded) }
    }
  }

  prove every rival: Way {
    if rival.is_among(awards, degree) {
      credit_among(rival.awarded, stakes, stakes.size)
        <= credit_among(way.awarded, stakes, stakes.size)
    }
  } by {
    more_awards_are_worth_no_less(rival.awarded, way.awarded, stakes, stakes.size)
  }
}
