// What an equivalence does for students, and why its figures are the change in their audits.
import ./audit { Audit }
import ./credits { Credits, Split }
import ./equivalences { Equivalence }
import ./fit { Pairing, fills, has_no_clash }

// What an equivalence does for one student. Each place that's newly met is a course that they
// needn't repeat, and `recovered` is the credit that stops being surplus or refused.
pub data Gain { student: Size, newly_met: List<Size>, recovered: Credits }

pub fn Gain.new(student: Size, before: Audit, after: Audit) -> Gain {
  claim result.student == student and result.is_between(before, after)

  Gain {
    student,
    newly_met: after.fit.filter(it => not fills(before.fit, it.place)).map(it => it.place),
    recovered: after.total.useful() - before.total.useful(),
  }
}

pub spec fn Gain.is_between(self, before: Audit, after: Audit) -> Bool {
  (every place: Size {
    @newly_met.has(place) == (fills(after.fit, place) and not fills(before.fit, place))
  })
    and @newly_met.size == after.fit.count(it => not fills(before.fit, it.place))
    and @recovered
      == after.total.required + after.total.elective - before.total.required - before.total.elective
}

// There's a gain for each student who took the course, even if it does nothing for them.
pub data Effect { equivalence: Equivalence, gains: List<Gain> }

pub fn Effect.spared(self) -> Int { @gains.sum(gain => gain.newly_met.size) }
pub fn Effect.recovered(self) -> Credits { @gains.sum(gain => gain.recovered) }

pub fn Effect.helped(self) -> List<Gain> {
  @gains.filter(gain => not gain.newly_met.is_empty() or gain.recovered > 0)
}

pub spec fn Effect.lists(self, student: Int) -> Bool { has_gain(@gains, student) }

spec fn has_gain(gains: [Gain], student: Int) -> Bool { gains.any(gain => gain.student == student) }

// Whether each student whose audit changed has just one gain, and each gain is such a change.
pub spec fn Effect.explains(self, before: [Audit], after: [Audit]) -> Bool {
  explain(@gains, before, after)
}

spec fn explain(gains: [Gain], before: [Audit], after: [Audit]) -> Bool {
  before.size == after.size
    and gains.all_distinct(gain => gain.student)
    and (every gain in gains {
      gain.student < before.size and gain.is_between(before[gain.student], after[gain.student])
    })
    and every student, audit in after { has_gain(gains, student) or audit == before[student] }
}

// These are the same sums as an Effect's, but in numbers that can't overflow.
pub spec fn spared_by(gains: [Gain]) -> Int { gains.sum(gain => gain.newly_met.size) }
pub spec fn recovered_by(gains: [Gain]) -> Credits { gains.sum(gain => gain.recovered) }

pub spec fn met_in(audits: [Audit]) -> Int { audits.sum(audit => audit.fit.size) }

pub spec fn lost_in(audits: [Audit]) -> Credits {
  audits.sum(audit => audit.total.surplus + audit.total.refused)
}

pub spec fn keeps_places(before: Audit, after: Audit) -> Bool {
  every pairing in before.fit { fills(after.fit, pairing.place) }
}

spec fn earned_in(split: Split) -> Credits {
  split.required + split.elective + split.surplus + split.refused
}

// What's true of one student's audits before and after any equivalence is added.
pub spec fn follows(before: Audit, after: Audit) -> Bool {
  has_no_clash(before.fit)
    and has_no_clash(after.fit)
    and keeps_places(before, after)
    and earned_in(before.total) == earned_in(after.total)
}

// Takes back the last student's gain, and then the others' in the same way.
pub proof fn gains_add_up(gains: [Gain], before: [Audit], after: [Audit]) {
  require explain(gains, before, after)
  require every gain in gains { follows(before[gain.student], after[gain.student]) }
  claim spared_by(gains) == met_in(after) - met_in(before)
  claim recovered_by(gains) == lost_in(before) - lost_in(after)

  if gains.last() is some(last) {
    new_places_are_the_rise(before[last.student], after[last.student])
    gains_add_up(
      gains[..gains.size - 1],
      before,
      after.with_item_at(last.student, before[last.student]),
    )
  }
}

// No place is filled twice or given up, so the places that aren't new are as many as before.
proof fn new_places_are_the_rise(before: Audit, after: Audit) {
  require follows(before, after)
  claim after.fit.count(it => not fills(before.fit, it.place)) == after.fit.size - before.fit.size

  spec kept = after.fit.filter(it => fills(before.fit, it.place))
  pigeonhole(kept, it => it.place, before.fit.map(it => it.place))
  pigeonhole(before.fit, it => it.place, kept.map(it => it.place))
}
