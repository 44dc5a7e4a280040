// Picks one of the ways that meet the most requirements and accept the most credit, by README.md's
// rule for ties. Nothing here is proved, so duplicates.stet checks each answer.
import ./awards { Award, Way, awarded_with, credit_of, options_for }
import ./fit { Pairing, best_fit, fills }
import ./most_credit { Contest }

// `ranked` has the most credits first. `first` is the best fit if duplicates are ignored, and
// `goal` is the most that a way which meets as many can be worth.
//
// `earlier` is only looked at once the figures are fixed, so that a trial gives the same ones as
// its line would in the file.
pub fn propose(
  contest: Contest,
  ranked: [Award],
  first: [Pairing],
  goal: Int,
  earlier: [Pairing],
) -> Way {
  chosen = choose_in_turn(contest, ranked, first, goal)
  if chosen.fit == first and earlier.all(it => first.has(it)) { return chosen }

  unopposed = ranked.filter(award => chosen.awarded.all(it => {
    it.counts_as != award.counts_as or it == award
  }))

  way = with_fit(fit_among(unopposed, contest, earlier), chosen, ranked)
  if earlier.all(it => fills(way.fit, it.place)) { return way }

  // What's in the fit can still trade our courses, so as to keep a requirement that was met.
  (used, spare) = (
    way.awarded.filter(award => way.fit.any(it => award.is_in(it))),
    way.awarded.filter(award => not way.fit.any(it => award.is_in(it))),
  )
  trades = ranked.filter(award => {
    used.any(it => it.has_courses_of(award)) and not spare.any(it => it.excludes(award))
  })

  with_fit(fit_among(trades, contest, earlier), way, ranked)
}

// The order of the equivalences plays no part, since the download changes it.
pub fn fit_among(awards: [Award], contest: Contest, earlier: [Pairing]) -> List<Pairing> {
  in_order = awards.sorted_by(it => (it.course, it.partners[..], it.counts_as[..]))
  best_fit(options_for(in_order, contest.degree), contest.credits, earlier)
}

fn with_fit(take fit: List<Pairing>, way: Way, ranked: [Award]) -> Way {
  Way { awarded: awarded_with(fit, way.awarded + ranked), fit }
}

// The fit's awards are made first, and then the others, but for any that would put the goal out of
// reach. Each round makes one for good, or strikes it out.
fn choose_in_turn(contest: Contest, ranked: [Award], first: [Pairing], goal: Int) -> Way {
  var open: List<Award> = ranked, fit: List<Pairing> = first
  loop {
    awarded = awarded_with(fit, open)
    if credit_of(awarded, contest.stakes) >= goal { return Way { fit, awarded } }

    undecided = open.filter(award => awarded.has(award) and open.any(it => it.excludes(award)))
    next = undecided.first_where(award => fit.any(it => award.is_in(it)))
      else undecided.first()
      else panic("the search can't reach the most credit")
    granted = open.filter(it => not it.excludes(next))
    if contest.most_credit(granted, fit, goal - 1) >= goal {
      open = granted
    } else {
      open.retain(it => it != next)
      if fit.any(it => next.is_in(it)) { fit = fit_among(open, contest, []) }
    }
  }
}
