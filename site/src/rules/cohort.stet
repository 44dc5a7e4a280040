// Every student's audit, and what one more equivalence would change.
import ./audit { Audit, Case }
import ./credits { Credits }
import ./equivalences { Equivalence, Equivalences }
import ./fit { fills }
import ./records { CourseId, Records }

// `cases` and `audits` are in the order of the records' students. `takers` has the positions of
// the students who took each course.
pub type Cohort {
  pub readonly cases: List<Case>,
  pub readonly audits: List<Audit>,
  pub readonly equivalences: Equivalences,
  takers: Map<CourseId, Set<Size>>,
}

// What an equivalence does for one student. Each place that's newly met is a course that they
// needn't repeat, and `recovered` is the credit that stops being surplus or refused.
pub data Gain { student: Size, newly_met: List<Size>, recovered: Credits }

// There's a gain for each student who took the course, even if it does nothing for them.
pub data Effect { equivalence: Equivalence, gains: List<Gain> }

pub fn Effect.spared(self) -> Int { @gains.sum(gain => gain.newly_met.size) }
pub fn Effect.recovered(self) -> Credits { @gains.sum(gain => gain.recovered) }

pub fn Effect.helped(self) -> List<Gain> {
  @gains.filter(gain => not gain.newly_met.is_empty() or gain.recovered > 0)
}

pub fn Cohort.new(records: Records) -> Cohort {
  cases = records.students.map(student => Case {
    transcript: student.transcript,
    degree: records.degrees[student.major],
  })

  var takers = Map<CourseId, Set<Size>>()
  for student, case in cases {
    for attempt in case.transcript {
      _ = takers.get_or_insert(attempt.course.id, Set()).add(student)
    }
  }

  audits = cases.map(case => case.audit(records.equivalences))
  Cohort { cases, audits, equivalences: records.equivalences, takers }
}

// Adds an equivalence, and refits everyone who took its course.
pub fn Cohort.add(edit self, equivalence: Equivalence) -> Effect {
  // Every requirement that a student had met is still met.
  claim @audits.size == old @audits.size
  claim every student, audit in @audits { keeps_places((old @audits)[student], audit) }

  refits = @refits(equivalence)
  effect = @effect_of(equivalence, refits)
  @equivalences.add(equivalence)
  for (student, audit) in refits {
    invariant @audits.size == old @audits.size
    invariant every at, kept in @audits { keeps_places((old @audits)[at], kept) }

    @audits[student] = audit
  }

  effect
}

pub spec fn keeps_places(before: Audit, after: Audit) -> Bool {
  every pairing in before.fit { fills(after.fit, pairing.place) }
}

// Says what `add` would do.
pub fn Cohort.preview(self, equivalence: Equivalence) -> Effect {
  @effect_of(equivalence, @refits(equivalence))
}

fn Cohort.refits(self, equivalence: Equivalence) -> List<(Size, Audit)> {
  claim every (student, audit) in result {
    student < @audits.size and keeps_places(@audits[student], audit)
  }

  takers = @takers.get(equivalence.course) else return []
  var equivalences = copy @equivalences, refits = List<(Size, Audit)>()
  equivalences.add(equivalence)
  for student in takers {
    refits.push((student, @cases[student].audit(equivalences, earlier: @audits[student].fit)))
  }

  refits
}

fn Cohort.effect_of(self, equivalence: Equivalence, refits: [(Size, Audit)]) -> Effect {
  gains = refits.map(((student, after)) => {
    before = @audits[student]
    Gain {
      student,
      newly_met: after.fit.map(it => it.place).filter(place => not fills(before.fit, place)),
      recovered: after.total.useful() - before.total.useful(),
    }
  })

  Effect { equivalence, gains }
}

// The cohort once some equivalences have been tried, and what each added to those before it.
pub data Trial { cohort: Cohort, effects: List<Effect> }

pub fn Cohort.trying(self, equivalences: [Equivalence]) -> Trial {
  var cohort = copy self, effects = List<Effect>()
  for equivalence in equivalences { effects.push(cohort.add(equivalence)) }
  Trial { cohort, effects }
}
