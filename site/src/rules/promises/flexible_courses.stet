// A flexible course never blocks a place that only another could fill.
import ../case { Case }
import ../equivalences { Equivalences }
import ../fit { Pairing, fills, share_no_course }

// A course or a set never sits in a place that an unused one is waiting for, if it could move to a
// place that's open. The only thing that stops such a move is that it would award one of our
// courses twice.
pub proof fn no_flexible_course_blocks(
  case: Case,
  equivalences: Equivalences,
  fit: List<Pairing>,
  at: Size,
  moved: Pairing,
  waiting: Pairing,
) {
  require case.is_best(fit, equivalences) and at < fit.size
  require case.allows(moved, equivalences) and case.allows(waiting, equivalences)
  require moved.award.lines == fit[at].award.lines and not fills(fit, moved.place)
  require waiting.place == fit[at].place and every other in fit { share_no_course(other, waiting) }
  claim moved.award.counts_as == waiting.award.counts_as or any i, other in fit {
    i != at
      and (other.award.counts_as == moved.award.counts_as
        or other.award.counts_as == waiting.award.counts_as)
  }

  pigeonhole_in_range(fit + [waiting], pairing => pairing.award.lines[0], 0, case.transcript.size)
  prove not case.allows_fit(fit.with_item_at(at, moved) + [waiting], equivalences)
}
