// Picks one of the ways that meet the most requirements and accept the most credit, by README.md's
// rule for ties. Nothing here is proved, so duplicates.stet checks each answer.
import ./awards { Award }
import ./ways { Way, asks_for, awarded_with, credit_of, options_for }
import ./fit { Pairing, fills }
import ./most_credit { Contest }
import ./packing

// `ranked` has the candidates with the most credits first, and `options` the places that they could
// fill. `first` is the best fit if duplicates are ignored, and `goal` is the most that a way which
// meets as many can be worth.
pub data Choice {
  contest: read Contest,
  ranked: [Award],
  options: [Pairing],
  first: [Pairing],
  goal: Int,
}

// `earlier` is only looked at once the figures are fixed, so that a trial gives the same ones as
// its line would in the file.
pub fn Choice.propose(self, earlier: [Pairing]) -> Way {
  proved require @contest.knows(@ranked)

  chosen = @choose_in_turn()
  if chosen.fit == @first and earlier.all(it => @first.has(it)) { return chosen }

  unopposed = @options.filter(option => {
    chosen.awarded.all(it => it.counts_as != option.award.counts_as or it == option.award.value)
  })

  way = @refit(chosen, unopposed, earlier)
  if earlier.all(it => fills(way.fit, it.place)) { return way }

  // What's in the fit can still trade our courses, so as to keep a requirement that was met.
  spare = way.awarded.filter(award => not way.fit.any(it => it.award.value == award))
  trades = @options.filter(option => {
    way.fit.any(it => it.award.lines == option.award.lines)
      and not spare.any(it => it.counts_as == option.award.counts_as)
  })

  @refit(way, trades, earlier)
}

fn Choice.refit(self, way: Way, options: [Pairing], earlier: [Pairing]) -> Way {
  fit = packing.fit_alone(options, @contest.credits, earlier)
  Way { awarded: awarded_with(fit, way.awarded + @ranked), fit }
}

// The fit's awards are made first, and then the others, but for any that would put the goal out of
// reach. Each round makes one for good, or strikes it out.
fn Choice.choose_in_turn(self) -> Way {
  proved require @contest.knows(@ranked)

  var open: List<Award> = @ranked, fit: List<Pairing> = @first
  loop {
    invariant @contest.knows(open)

    awarded = awarded_with(fit, open)
    if credit_of(awarded, @contest.stakes) >= @goal { return Way { fit, awarded } }

    undecided = open.filter(award => awarded.has(award) and open.any(it => it.excludes(award)))
    next = undecided.first_where(award => fit.any(it => it.award.value == award))
      else undecided.first()
      else panic("the search can't reach the most credit")
    granted = open.filter(it => not it.excludes(next))
    if @contest.most_credit(granted, fit, @goal - 1) >= @goal {
      open = granted
      continue
    }

    open.retain(it => it != next)
    if fit.any(it => it.award.value == next) {
      fit = packing.fit_alone(options_among(open, @contest), @contest.credits, [])
    }
  }
}

// The order of the equivalences plays no part, since the download changes it.
pub fn options_among(candidates: [Award], contest: Contest) -> List<Pairing> {
  claim every pairing: Pairing {
    result.has(pairing) == (candidates.has(pairing.award) and asks_for(contest.degree, pairing))
  }

  in_order = candidates.sorted_by(it => (it.lines[..], it.counts_as[..]))
  options_for(in_order, contest.degree)
}
