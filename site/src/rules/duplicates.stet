// Decides which course gets the credit, where several count as the same one of ours.
import ./records { Attempt }

// One of our courses, and a course or a complete set that counts as it. As in a Pairing, `course`
// and `partners` are positions in the transcript.
pub data Award { course: Size, partners: List<Size> = [], counts_as: Text }

pub fn Award.courses(self) -> List<Size> { [@course] + @partners }
pub fn Award.uses(self, line: Size) -> Bool { @course == line or @partners.has(line) }

fn Award.has_courses_of(self, other: Award) -> Bool {
  @course == other.course and @partners == other.partners
}

// The most credits come first, and then the first in the transcript. A set is ahead of any part of
// it, even if the rest earned nothing.
fn Award.rank(self, transcript: [Attempt]) -> (Int, Size, Int, List<Size>) {
  credits = @courses().sum(line => transcript[line].credits.units)
  (-credits, @course, -@partners.size, @partners)
}

// A line of the transcript, and what it lost to.
pub data Duplicate { line: Size, winner: Award }

pub fn is_duplicate(line: Size, duplicates: [Duplicate]) -> Bool {
  duplicates.any(it => it.line == line)
}

// A line that lost to several is listed for each of them, with the best first.
pub fn duplicates_among(awards: [Award], transcript: [Attempt]) -> List<Duplicate> {
  if Set.of(awards.map(it => it.counts_as)).size == awards.size { return [] }

  var winners = List<Award>(), losers = List<Duplicate>()
  for award in awards.sorted_by(it => it.rank(transcript)) {
    if winners.first_where(it => it.counts_as == award.counts_as) is some(winner) {
      losers += award.courses().map(line => Duplicate { line, winner })
    } else if not loses_otherwise(award, awards, winners) {
      winners.push(award)
    }
  }

  losers.filter(it => not is_used(it.line, winners)).sorted_by(it => it.winner.rank(transcript))
}

fn is_used(line: Size, awards: [Award]) -> Bool { awards.any(it => it.uses(line)) }

// What's refused can't beat another. It may have lost as another of our courses, and a course may
// have lost in a set.
fn loses_otherwise(award: Award, awards: [Award], winners: [Award]) -> Bool {
  if award.courses().all(line => is_used(line, winners)) { return false }
  awards.any(other => {
    (if award.partners.is_empty() { other.uses(award.course) } else { other.has_courses_of(award) })
      and winners.any(winner => winner.counts_as == other.counts_as)
  })
}

// What each line is worth in a fit. Of the fits that meet the most requirements, the heaviest then
// keeps the fewest duplicates, has the most required credits, and refuses the least, in that order.
//
// Duplicates aren't simply left out of the fit. Their winner may be needed as another of our
// courses, or they may be, and adding an equivalence would then reduce the requirements met.
pub fn fit_weights(transcript: [Attempt], duplicates: [Duplicate]) -> List<Int> {
  claim result.size == transcript.size

  credits = transcript.map(attempt => attempt.credits.units)
  if duplicates.is_empty() { return credits }

  // No sum of credits reaches this, so each test outweighs those after it.
  step = credits.sum() + 1
  List.filled_by(credits.size, line => if is_duplicate(line, duplicates) {
    (credits[line] - step) * step + credits[line]
  } else {
    credits[line] * step
  })
}
