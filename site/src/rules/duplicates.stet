// Decides which course gets the credit, where several count as the same one of ours.
import ./records { Attempt }

// One of our courses, and a course or a complete set that counts as it. As in a Pairing, `course`
// and `partners` are positions in the transcript.
pub data Award { course: Size, partners: List<Size> = [], counts_as: Text }

pub fn Award.courses(self) -> List<Size> { [@course] + @partners }
pub fn Award.uses(self, line: Size) -> Bool { @course == line or @partners.has(line) }

fn Award.has_courses_of(self, other: Award) -> Bool {
  @course == other.course and @partners == other.partners
}

// The most credits come first, and then the first in the transcript. A set is ahead of any part of
// it, even if the rest earned nothing.
fn Award.rank(self, transcript: [Attempt]) -> (Int, Size, Int, List<Size>) {
  claim result.0 == -units_of(self, transcript) and result.1 == @course

  units = transcript[@course].credits.units + @partners.sum(line => transcript[line].credits.units)
  (-units, @course, -@partners.size, @partners)
}

spec fn units_of(award: Award, transcript: [Attempt]) -> Int {
  units_on(award.course, transcript) + award.partners.sum(line => units_on(line, transcript))
}

spec fn units_on(line: Size, transcript: [Attempt]) -> Int {
  transcript.get(line)?.credits.units else 0
}

spec fn is_ahead(first: Award, second: Award, transcript: [Attempt]) -> Bool {
  (more, less) = (units_of(first, transcript), units_of(second, transcript))
  more > less or (more == less and first.course <= second.course)
}

// A line of the transcript, the award that it lost with, and the one that it lost to.
pub data Duplicate { line: Size, loser: Award, winner: Award }

pub fn is_duplicate(line: Size, duplicates: [Duplicate]) -> Bool {
  duplicates.any(it => it.line == line)
}

// A line that lost to several is listed for each of them, with the best first.
pub fn duplicates_among(awards: [Award], transcript: [Attempt]) -> List<Duplicate> {
  claim are_settled(result, awards, transcript)

  if Set.of(awards.map(it => it.counts_as)).size == awards.size { return [] }
  in_order = ranked(awards, transcript)
  (winners, losers) = compete(in_order, transcript)
  duplicates = outside(winners, losers, transcript)
  proof losers_are_settled(duplicates, winners, losers, in_order, awards, transcript)
  duplicates
}

// A course that's in any winner is accepted.
fn outside(winners: [Award], losers: [Duplicate], transcript: [Attempt]) -> List<Duplicate> {
  claim are_outside(result, winners, losers)

  losers.filter(it => not is_used(it.line, winners)).sorted_by(it => it.winner.rank(transcript))
}

spec fn are_outside(duplicates: [Duplicate], winners: [Award], losers: [Duplicate]) -> Bool {
  (every it in duplicates { losers.has(it) and not is_used(it.line, winners) })
    and every it in losers { is_used(it.line, winners) or duplicates.has(it) }
}

proof fn losers_are_settled(
  duplicates: [Duplicate],
  winners: [Award],
  losers: [Duplicate],
  in_order: [Award],
  awards: [Award],
  transcript: [Attempt],
) {
  require every award: Award { in_order.has(award) == awards.has(award) }
  require is_decided(in_order, winners, losers, in_order, transcript)
  require are_outside(duplicates, winners, losers)
  claim are_settled(duplicates, awards, transcript)

  prove every award in awards {
    if is_sole(award, awards) and not winners.has(award) { has_lost(award, duplicates) }
  } by {
    prove has_lost(award, losers)
  }
}

pub spec fn are_settled(duplicates: [Duplicate], awards: [Award], transcript: [Attempt]) -> Bool {
  opaque

  // Each was beaten, and by something that has no duplicate in it.
  (every duplicate in duplicates {
    was_beaten(duplicate, awards, transcript)
      and every other in duplicates { not duplicate.winner.uses(other.line) }
  })
    // Of two that count as the same one of ours, and in no other way, one is a duplicate.
    and every a in awards {
      every b in awards {
        if a != b and a.counts_as == b.counts_as and is_sole(a, awards) and is_sole(b, awards) {
          has_lost(a, duplicates) or has_lost(b, duplicates)
        }
      }
    }
}

spec fn was_beaten(duplicate: Duplicate, awards: [Award], transcript: [Attempt]) -> Bool {
  awards.has(duplicate.winner)
    and awards.has(duplicate.loser)
    and duplicate.loser.uses(duplicate.line)
    and duplicate.winner.counts_as == duplicate.loser.counts_as
    and is_ahead(duplicate.winner, duplicate.loser, transcript)
}

// Whether an award's courses have no other.
spec fn is_sole(award: Award, awards: [Award]) -> Bool {
  every other in awards {
    other == award
      or (not other.uses(award.course) and every line in award.partners { not other.uses(line) })
  }
}

spec fn has_lost(award: Award, duplicates: [Duplicate]) -> Bool {
  is_duplicate(award.course, duplicates)
    and every line in award.partners { is_duplicate(line, duplicates) }
}

fn ranked(awards: [Award], transcript: [Attempt]) -> List<Award> {
  claim every award: Award { result.has(award) == awards.has(award) }
  claim is_in_order(result, transcript)

  awards.sorted_by(it => it.rank(transcript))
}

spec fn is_in_order(awards: [Award], transcript: [Attempt]) -> Bool {
  every at, later in awards {
    every earlier in awards[..at] { is_ahead(earlier, later, transcript) }
  }
}

// Each of our courses goes to the first that can have it. Returns the winners, and the lines that
// lost to them, some of which may be in a winner too.
fn compete(awards: [Award], transcript: [Attempt]) -> (List<Award>, List<Duplicate>) {
  proved require is_in_order(awards, transcript)
  claim is_decided(awards, result.0, result.1, awards, transcript)

  var winners = List<Award>(), losers = List<Duplicate>()
  for at, award in awards {
    // A winner is never unseated, so what's decided stays decided.
    invariant is_decided(awards[..at], winners, losers, awards, transcript)

    if winners.first_where(it => it.counts_as == award.counts_as) is some(winner) {
      losers += lines_lost(award, winner)
    } else if not loses_otherwise(award, awards, winners) {
      winners.push(award)
    }
  }

  (winners, losers)
}

fn lines_lost(loser: Award, winner: Award) -> List<Duplicate> {
  claim every it in result {
    it.loser == loser and it.winner == winner and loser.uses(it.line)
  }

  claim has_lost(loser, result)

  loser.courses().map(line => Duplicate { line, loser, winner })
}

spec fn is_decided(
  done: [Award],
  winners: [Award],
  losers: [Duplicate],
  awards: [Award],
  transcript: [Attempt],
) -> Bool {
  (every winner in winners { done.has(winner) })
    and winners.all_distinct(it => it.counts_as)
    and (every lost in losers {
      winners.has(lost.winner) and was_beaten(lost, awards, transcript)
    })
    and every award in done {
      if is_sole(award, awards) { winners.has(award) or has_lost(award, losers) }
    }
}

fn is_used(line: Size, awards: [Award]) -> Bool { awards.any(it => it.uses(line)) }

// What's refused can't beat another. It may have lost as another of our courses, and a course may
// have lost in a set.
fn loses_otherwise(award: Award, awards: [Award], winners: [Award]) -> Bool {
  claim if result and is_sole(award, awards) {
    any it in winners { it.counts_as == award.counts_as }
  }

  if award.courses().all(line => is_used(line, winners)) { return false }
  awards.any(other => {
    (if award.partners.is_empty() { other.uses(award.course) } else { other.has_courses_of(award) })
      and winners.any(winner => winner.counts_as == other.counts_as)
  })
}

// What each line is worth in a fit. Of the fits that meet the most requirements, the heaviest then
// keeps the fewest duplicates, has the most required credits, and refuses the least, in that order.
//
// Duplicates aren't simply left out of the fit. Their winner may be needed as another of our
// courses, or they may be, and adding an equivalence would then reduce the requirements met.
pub fn fit_weights(transcript: [Attempt], duplicates: [Duplicate]) -> List<Int> {
  claim result.size == transcript.size

  credits = transcript.map(attempt => attempt.credits.units)
  if duplicates.is_empty() { return credits }

  // No sum of credits reaches this, so each test outweighs those after it.
  step = credits.sum() + 1
  List.filled_by(credits.size, line => if is_duplicate(line, duplicates) {
    (credits[line] - step) * step + credits[line]
  } else {
    credits[line] * step
  })
}
