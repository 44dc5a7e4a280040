// Decides which course gets the credit, where several count as the same one of ours. choosing.stet
// proposes a way, and the small check here decides.
import ./awards { Award, Way, awarded_with, credit_among, credit_of, is_decided, options_for }
import ./choosing { Choice, options_among }
import ./fit { Pairing, best_fit, is_valid }
import ./most_credit { Contest }
import ./records { Attempt }

pub fn has_rivals(awards: [Award]) -> Bool {
  claim result or awards.all_distinct(it => it.counts_as)

  Set.of(awards.map(it => it.counts_as)).size < awards.size
}

// Takes a way that meets the most requirements, and then accepts the most credit.
pub fn settle(awards: [Award], contest: Contest, transcript: [Attempt], earlier: [Pairing]) -> Way {
  ranked = awards.sorted_by(it => it.rank(transcript))
  options = options_among(ranked, contest)
  first = best_fit(options, contest.credits, [])
  all_credit = credit_of(awards, contest.stakes)
  goal = if credit_of(awarded_with(first, ranked), contest.stakes) == all_credit {
    all_credit
  } else if ranked.any(it => it.is_set()) {
    contest.most_credit(ranked, first, 0)
  } else {
    contest.ceiling(ranked)
  }

  Way { fit, awarded: preferred } =
    Choice { contest, ranked, options, first, goal }.propose(earlier)
  if not is_valid(fit, options) or fit.size < first.size {
    panic("the search gave up a requirement")
  }

  awarded = awarded_with(fit, preferred.filter(it => awards.has(it)) + awards)
  if credit_of(awarded, contest.stakes) < goal { panic("the search gave up some credit") }
  if not are_in_order(awarded, awards, contest.credits) { panic("the search broke a tie wrongly") }
  Way { fit, awarded }
}

// Between courses that count as the same one of ours, and in no other way, it goes to the one with
// the most credits, and of equals the first.
pub fn are_in_order(awarded: [Award], awards: [Award], credits: [Int]) -> Bool {
  awarded.all(winner => awards.all(it => {
    it.counts_as != winner.counts_as
      or not (is_sole(it, awards) and is_sole(winner, awards))
      or (credits[winner.course], it.course) >= (credits[it.course], winner.course)
  }))
}

fn is_sole(award: Award, awards: [Award]) -> Bool {
  not award.is_set() and awards.all(it => not it.uses(award.course) or it == award)
}
