// Every student's audit, and what one more equivalence would change.
import ./audit { Audit, Case, other_courses_change_nothing }
import ./credits { Credits }
import ./equivalences { Equivalence, Equivalences }
import ./fit { fills }
import ./records { Attempt, CourseId, Records }

// `cases` and `audits` are in the order of the records' students. `takers` has the positions of
// the students who took each course.
pub type Cohort {
  pub readonly cases: List<Case>,
  pub readonly audits: List<Audit>,
  pub readonly equivalences: Equivalences,
  takers: Map<CourseId, Set<Size>>,
}
  // However many equivalences have been added, nobody's audit is out of date.
  claim @audits.size == @cases.size
  claim every student, case in @cases { case.is_right(@audits[student], @equivalences) }
  claim every student, case in @cases { is_listed(@takers, student, case.transcript) }

spec fn is_listed(takers: Map<CourseId, Set<Size>>, student: Size, attempts: [Attempt]) -> Bool {
  every attempt in attempts {
    takers.get(attempt.course.id) is some(listed) and listed.has(student)
  }
}

// What an equivalence does for one student. Each place that's newly met is a course that they
// needn't repeat, and `recovered` is the credit that stops being surplus or refused.
pub data Gain { student: Size, newly_met: List<Size>, recovered: Credits }

// There's a gain for each student who took the course, even if it does nothing for them.
pub data Effect { equivalence: Equivalence, gains: List<Gain> }

pub fn Effect.spared(self) -> Int { @gains.sum(gain => gain.newly_met.size) }
pub fn Effect.recovered(self) -> Credits { @gains.sum(gain => gain.recovered) }

pub fn Effect.helped(self) -> List<Gain> {
  @gains.filter(gain => not gain.newly_met.is_empty() or gain.recovered > 0)
}

pub fn Cohort.new(records: Records) -> Cohort {
  claim result.equivalences == records.equivalences
  claim result.cases.size == records.students.size
  claim every at, student in records.students {
    result.cases[at].transcript == student.transcript
      and records.degrees.get(student.major) == result.cases[at].degree
  }

  cases = records.students.map(student => Case {
    transcript: student.transcript,
    degree: records.degrees[student.major],
  })

  audits = cases.map(case => case.audit(records.equivalences))
  Cohort { cases, audits, equivalences: records.equivalences, takers: takers_in(cases) }
}

fn takers_in(cases: [Case]) -> Map<CourseId, Set<Size>> {
  claim every student, case in cases { is_listed(result, student, case.transcript) }

  var takers = Map<CourseId, Set<Size>>()
  for student, case in cases {
    invariant every done in 0..student { is_listed(takers, done, cases[done].transcript) }

    for at, attempt in case.transcript {
      invariant every done in 0..student { is_listed(takers, done, cases[done].transcript) }
      invariant is_listed(takers, student, case.transcript[..at])

      _ = takers.get_or_insert(attempt.course.id, Set()).add(student)
    }
  }

  takers
}

// Adds an equivalence, and refits everyone who took its course.
pub fn Cohort.add(edit self, equivalence: Equivalence) -> Effect {
  claim @equivalences.covers(equivalence) and @cases == old @cases
  claim @equivalences.extends(old @equivalences, [equivalence])

  // Every requirement that a student had met is still met.
  claim every student, audit in @audits { keeps_places((old @audits)[student], audit) }

  var equivalences = copy @equivalences
  equivalences.add(equivalence)
  refits = @refits(equivalence.course, equivalences)
  effect = @effect_of(equivalence, refits)
  audits = List.filled_by(@audits.size, student => refits.get(student) else @audits[student])

  prove every student, case in @cases { case.is_right(audits[student], equivalences) } by {
    if not refits.has(student) {
      other_courses_change_nothing(case, @audits[student], @equivalences, equivalences)
    }
  }

  (@audits, @equivalences) = (audits, equivalences)
  effect
}

pub spec fn keeps_places(before: Audit, after: Audit) -> Bool {
  every pairing in before.fit { fills(after.fit, pairing.place) }
}

// Says what `add` would do.
pub fn Cohort.preview(self, equivalence: Equivalence) -> Effect {
  var equivalences = copy @equivalences
  equivalences.add(equivalence)
  @effect_of(equivalence, @refits(equivalence.course, equivalences))
}

// Returns a new audit for each student who took the course.
fn Cohort.refits(self, course: CourseId, equivalences: Equivalences) -> Map<Size, Audit> {
  claim every student, audit in result { @is_refit(student, audit, equivalences) }
  claim every student, case in @cases {
    result.has(student) or every attempt in case.transcript { attempt.course.id != course }
  }

  takers = @takers.get(course) else return Map()
  var refits = Map<Size, Audit>()
  for student in takers {
    invariant every done, audit in refits { @is_refit(done, audit, equivalences) }
    invariant every taker in takers { refits.has(taker) or _rest.has(taker) }

    refits[student] = @cases[student].audit(equivalences, earlier: @audits[student].fit)
  }

  refits
}

spec fn Cohort.is_refit(self, student: Size, audit: Audit, equivalences: Equivalences) -> Bool {
  student < @cases.size
    and @cases[student].is_right(audit, equivalences)
    and keeps_places(@audits[student], audit)
}

fn Cohort.effect_of(self, equivalence: Equivalence, refits: Map<Size, Audit>) -> Effect {
  gains = refits.map((student, after) => {
    before = @audits[student]
    Gain {
      student,
      newly_met: after.fit.map(it => it.place).filter(place => not fills(before.fit, place)),
      recovered: after.total.useful() - before.total.useful(),
    }
  })

  Effect { equivalence, gains }
}

// The cohort once some equivalences have been tried, and what each added to those before it.
pub data Trial { cohort: Cohort, effects: List<Effect> }

pub fn Cohort.trying(self, equivalences: [Equivalence]) -> Trial {
  // It adds what was tried, and nothing else.
  claim result.cohort.equivalences.extends(@equivalences, equivalences)
  claim result.cohort.cases == @cases
  claim every student, audit in result.cohort.audits { keeps_places(@audits[student], audit) }

  var cohort = copy self, effects = List<Effect>()
  for at, equivalence in equivalences {
    invariant cohort.equivalences.extends(@equivalences, equivalences[..at])

    effects.push(cohort.add(equivalence))
  }

  Trial { cohort, effects }
}
