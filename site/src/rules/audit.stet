// Decides what becomes of each credit on one student's transcript. What follows from an audit's
// being right is proved in promises/.
import ./awards { Award, is_set }
import ./case { Case, uses_no_refused_line }
import ./credits { Credits, Split }
import ./duplicates { has_rivals, is_largest, is_settled, no_rivals_are_settled, settle }
import ./equivalences { Equivalences }
import ./fit { Pairing, best_fit, fills, has_no_clash }
import ./most_credit { Contest }
import ./ways { Way, awarded_with, is_covered, options_for }

// `splits` has an item for each line of the transcript.
pub data Audit { fit: List<Pairing>, awarded: List<Award> = [], splits: List<Split>, total: Split }

// `earlier` is the student's fit from before some of these equivalences were added, if any were.
pub fn Audit.new(case: Case, equivalences: Equivalences, earlier: [Pairing] = []) -> Audit {
  proved require case.allows_fit(earlier, equivalences)
  claim result.is_right(case, equivalences)
  claim result.fit.size >= earlier.size
  claim case.has_complete_set(equivalences)
    or every pairing in earlier { fills(result.fit, pairing.place) }

  Way { fit, awarded } = take best_way(case, equivalences, earlier)
  var splits = List<Split>(), total = Split {}
  for at, attempt in case.transcript {
    invariant splits.size == at and adds_up(splits, total) and uses_room(case, total)
    invariant every done, split in splits {
      is_right_outcome(case, done, split, fit, awarded, equivalences)
    }

    // No line with an award is refused, so only the others have to be looked up.
    prove every award in awarded {
      if award.lines.has(at) { case.refusal(at, equivalences) is none }
    } by {
      uses_no_refused_line(case, award, equivalences, at)
    }

    split = if fit.any(pairing => pairing.award.lines.has(at)) {
      Split { required: attempt.credits }
    } else if not is_covered(at, awarded) and not case.keeps(at, awarded, equivalences) {
      Split { refused: attempt.credits }
    } else {
      elective = min(attempt.credits, case.degree.elective_room - total.elective)
      Split { elective, surplus: attempt.credits - elective }
    }

    total.add(split)
    splits.push(split)
  }

  Audit { fit, awarded, splits, total }
}

fn best_way(case: Case, equivalences: Equivalences, earlier: [Pairing]) -> Way {
  proved require has_no_clash(earlier)
  claim case.is_best(result.fit, equivalences) and settles(case, result, equivalences)
  claim case.allows_way(result, equivalences)
  claim case.has_complete_set(equivalences)
    or every pairing in earlier { fills(result.fit, pairing.place) }

  candidates = case.candidates(equivalences)
  way = way_among(case, candidates, equivalences, earlier)

  // Only a set can make it worth giving up a place.
  if not candidates.any(it => is_set(it.lines))
      and not earlier.all(it => fills(way.fit, it.place)) {
    panic("the search gave up a place")
  }

  way
}

fn way_among(
  case: Case,
  candidates: [Award],
  equivalences: Equivalences,
  earlier: [Pairing],
) -> Way {
  proved require has_no_clash(earlier) and case.are_candidates(candidates, equivalences)
  claim is_settled(result, candidates, contest_in(case, equivalences))
  claim is_largest(result.fit, candidates, case.degree)

  credits = case.credits()
  if not has_rivals(candidates) {
    fit = best_fit(options_for(candidates, case.degree), credits, earlier)
    way = Way { awarded: awarded_with(fit, candidates), fit }
    proof no_rivals_are_settled(way, candidates, contest_in(case, equivalences))
    return way
  }

  stakes = List.filled_by(credits.size, at => {
    if case.is_elective(at, equivalences) { 0 } else { credits[at] }
  })

  settle(candidates, Contest { degree: case.degree, credits, stakes }, earlier)
}

pub spec fn Audit.way(self) -> Way { Way { fit: @fit, awarded: @awarded } }

pub spec fn Audit.is_right(self, case: Case, equivalences: Equivalences) -> Bool {
  // No course fills two requirements, and no other use of the courses would meet more.
  case.is_best(@fit, equivalences)
    // Each course's credits add up across the four outcomes, and so do the student's.
    and @splits.size == case.transcript.size
    and (every at, split in @splits { accounts_for(split, case.transcript[at].credits) })
    and accounts_for(@total, case.transcript.sum(attempt => attempt.credits))
    and adds_up(@splits, @total)
    and uses_room(case, @total)
    and settles(case, @way(), equivalences)
    and every at, split in @splits {
      is_right_outcome(case, at, split, @fit, @awarded, equivalences)
    }
}

// Whether this is how duplicates.stet settles the student's candidates, in whatever order they
// come.
pub spec fn settles(case: Case, way: Way, equivalences: Equivalences) -> Bool {
  opaque

  any candidates: List<Award> {
    case.are_candidates(candidates, equivalences)
      and is_settled(way, candidates, contest_in(case, equivalences))
  }
}

pub spec fn contest_in(case: Case, equivalences: Equivalences) -> Contest {
  credits = case.transcript.map(attempt => attempt.credits.units)
  Contest { degree: case.degree, credits, stakes: case.stakes(equivalences) }
}

// Nobody is promised more electives than the degree has, or loses credit while there's room.
spec fn uses_room(case: Case, total: Split) -> Bool {
  total.elective <= case.degree.elective_room
    and (total.surplus == 0 or total.elective == case.degree.elective_room)
}

// Credit is required just when it's in the fit, and refused just when there's a reason.
pub spec fn is_right_outcome(
  case: Case,
  at: Size,
  split: Split,
  fit: [Pairing],
  awarded: [Award],
  equivalences: Equivalences,
) -> Bool {
  require at < case.transcript.size

  credits = case.transcript[at].credits
  is_used = fit.any(pairing => pairing.award.lines.has(at))
  split.required == (if is_used { credits } else { 0 })
    and split.refused == (if case.keeps(at, awarded, equivalences) { 0 } else { credits })
}

spec fn accounts_for(split: Split, earned: Credits) -> Bool {
  split.required + split.elective + split.surplus + split.refused == earned
    and split.required >= 0
    and split.elective >= 0
    and split.surplus >= 0
    and split.refused >= 0
}

spec fn adds_up(splits: [Split], total: Split) -> Bool {
  total.required == splits.sum(it => it.required)
    and total.elective == splits.sum(it => it.elective)
    and total.surplus == splits.sum(it => it.surplus)
    and total.refused == splits.sum(it => it.refused)
}
