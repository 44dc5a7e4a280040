// What an equivalence does for students, and why its figures are the change in their audits.
import ./audit { Audit }
import ./credits { Credits, Split }
import ./equivalences { Equivalence }
import ./fit { Pairing, fills, has_no_clash }

// What an equivalence does for one student. Each place that's newly met is a course that they
// needn't repeat, and each that's reopened is one that they now must. `recovered` is the fall in
// credit that's surplus or refused, and is negative if that rises.
pub data Gain {
  student: Size,
  newly_met: List<Size>,
  reopened: List<Size> = [],
  recovered: Credits,
}

pub fn Gain.new(student: Size, before: Audit, after: Audit) -> Gain {
  claim result.student == student and result.is_between(before, after)

  Gain {
    student,
    newly_met: places_only_in(after.fit, before.fit),
    reopened: places_only_in(before.fit, after.fit),
    recovered: after.total.useful() - before.total.useful(),
  }
}

fn places_only_in(fit: [Pairing], other: [Pairing]) -> List<Size> {
  claim are_only_in(result, fit, other)

  fit.filter(it => not fills(other, it.place)).map(it => it.place).sorted()
}

spec fn are_only_in(places: [Size], fit: [Pairing], other: [Pairing]) -> Bool {
  (every place: Size {
    places.has(place) == (fills(fit, place) and not fills(other, place))
  }) and places.size == fit.count(it => not fills(other, it.place))
}

pub spec fn Gain.is_between(self, before: Audit, after: Audit) -> Bool {
  are_only_in(@newly_met, after.fit, before.fit)
    and are_only_in(@reopened, before.fit, after.fit)
    and @recovered
      == after.total.required + after.total.elective - before.total.required - before.total.elective
}

pub fn Gain.spared(self) -> Int { Int(@newly_met.size) - @reopened.size }
pub fn Gain.helps(self) -> Bool { @spared() > 0 or @recovered > 0 }
pub fn Gain.has_a_price(self) -> Bool { not @reopened.is_empty() or @recovered < 0 }

// There's a gain for each student who took the course, or every course of the set, even if it does
// nothing for them.
pub data Effect { equivalence: Equivalence, gains: List<Gain> }

pub fn Effect.spared(self) -> Int { @gains.sum(gain => gain.spared()) }
pub fn Effect.recovered(self) -> Credits { @gains.sum(gain => gain.recovered) }

pub spec fn Effect.lists(self, student: Int) -> Bool { has_gain(@gains, student) }

spec fn has_gain(gains: [Gain], student: Int) -> Bool { gains.any(gain => gain.student == student) }

// Whether each student whose audit changed has just one gain, and each gain is such a change.
pub spec fn Effect.explains(self, before: [Audit], after: [Audit]) -> Bool {
  explain(@gains, before, after)
}

spec fn explain(gains: [Gain], before: [Audit], after: [Audit]) -> Bool {
  before.size == after.size
    and gains.all_distinct(gain => gain.student)
    and (every gain in gains {
      gain.student < before.size and gain.is_between(before[gain.student], after[gain.student])
    })
    and every student, audit in after { has_gain(gains, student) or audit == before[student] }
}

// These are the same sums as an Effect's, but in numbers that can't overflow.
pub spec fn spared_by(gains: [Gain]) -> Int { gains.sum(gain => gain.spared()) }
pub spec fn recovered_by(gains: [Gain]) -> Credits { gains.sum(gain => gain.recovered) }

pub spec fn met_in(audits: [Audit]) -> Int { audits.sum(audit => audit.fit.size) }

pub spec fn lost_in(audits: [Audit]) -> Credits {
  audits.sum(audit => audit.total.surplus + audit.total.refused)
}

pub spec fn keeps_places(before: Audit, after: Audit) -> Bool {
  every pairing in before.fit { fills(after.fit, pairing.place) }
}

spec fn earned_in(split: Split) -> Credits {
  split.required + split.elective + split.surplus + split.refused
}

// What's true of one student's audits before and after any equivalence is added.
pub spec fn follows(before: Audit, after: Audit) -> Bool {
  has_no_clash(before.fit)
    and has_no_clash(after.fit)
    and earned_in(before.total) == earned_in(after.total)
}

// Takes back the last student's gain, and then the others' in the same way.
pub proof fn gains_add_up(gains: [Gain], before: [Audit], after: [Audit]) {
  require explain(gains, before, after)
  require every gain in gains { follows(before[gain.student], after[gain.student]) }
  claim spared_by(gains) == met_in(after) - met_in(before)
  claim recovered_by(gains) == lost_in(before) - lost_in(after)

  if gains.last() is some(last) {
    new_places_are_the_rise(before[last.student], after[last.student])
    gains_add_up(
      gains[..gains.size - 1],
      before,
      after.with_item_at(last.student, before[last.student]),
    )
  }
}

// No place is filled twice, so the places that are in both fits are as many in one as in the other.
proof fn new_places_are_the_rise(before: Audit, after: Audit) {
  require follows(before, after)
  claim after.fit.count(it => not fills(before.fit, it.place))
      - before.fit.count(it => not fills(after.fit, it.place))
    == after.fit.size - before.fit.size

  spec kept = after.fit.filter(it => fills(before.fit, it.place))
  spec had = before.fit.filter(it => fills(after.fit, it.place))
  pigeonhole(kept, it => it.place, had.map(it => it.place))
  pigeonhole(had, it => it.place, kept.map(it => it.place))
}
