// Every student's audit, and what one more equivalence would change.
import ./audit { Audit }
import ./case { Case }
import ./credits { Credits }
import ./effect {
  Effect, Gain, follows, gains_add_up, keeps_places, lost_in, met_in, recovered_by, spared_by,
}
import ./equivalences { Equivalence, Equivalences }
import ./promises/more_equivalences { other_courses_change_nothing }
import ./records { Attempt, CourseId, Records }

// `cases` and `audits` are in the order of the records' students. `takers` has the positions of
// the students who took each course.
pub type Cohort {
  pub readonly cases: List<Case>,
  pub readonly audits: List<Audit>,
  pub readonly equivalences: Equivalences,
  takers: Map<CourseId, Set<Size>>,
}
  // However many equivalences have been added, nobody's audit is out of date.
  claim @audits.size == @cases.size
  claim every student, case in @cases { @audits[student].is_right(case, @equivalences) }
  claim every student, case in @cases { is_listed(@takers, student, case.transcript) }
  claim lists_only_takers(@takers, @cases)

spec fn is_listed(takers: Map<CourseId, Set<Size>>, student: Size, attempts: [Attempt]) -> Bool {
  every attempt in attempts {
    takers.get(attempt.course.id) is some(listed) and listed.has(student)
  }
}

spec fn lists_only_takers(takers: Map<CourseId, Set<Size>>, cases: [Case]) -> Bool {
  every course, listed in takers {
    every student in listed { student < cases.size and cases[student].took(course) }
  }
}

pub fn Cohort.new(records: Records) -> Cohort {
  claim result.equivalences == records.equivalences
  claim result.cases.size == records.students.size
  claim every at, student in records.students {
    result.cases[at].transcript == student.transcript
      and records.degrees.get(student.major) == result.cases[at].degree
  }

  cases = records.students.map(student => Case {
    transcript: student.transcript,
    degree: records.degrees[student.major],
  })

  audits = cases.map(case => Audit(case, records.equivalences))
  Cohort { cases, audits, equivalences: records.equivalences, takers: takers_in(cases) }
}

fn takers_in(cases: [Case]) -> Map<CourseId, Set<Size>> {
  claim every student, case in cases { is_listed(result, student, case.transcript) }
  claim lists_only_takers(result, cases)

  var takers = Map<CourseId, Set<Size>>()
  for student, case in cases {
    invariant every done in 0..student { is_listed(takers, done, cases[done].transcript) }
    invariant lists_only_takers(takers, cases)

    for at, attempt in case.transcript {
      invariant every done in 0..student { is_listed(takers, done, cases[done].transcript) }
      invariant is_listed(takers, student, case.transcript[..at])
      invariant lists_only_takers(takers, cases)

      _ = takers.get_or_insert(attempt.course.id, Set()).add(student)
    }
  }

  takers
}

// The requirements that are met, by all the students together.
pub fn Cohort.met(self) -> Int {
  claim result == met_in(@audits)

  @audits.sum(audit => audit.fit.size)
}

// Adds an equivalence, and refits everyone who took its course, or all the courses of its set.
pub fn Cohort.add(edit self, equivalence: Equivalence) -> Effect {
  claim @equivalences.covers(equivalence) and @cases == old @cases
  claim @equivalences.extends(old @equivalences, [equivalence])

  claim every student, audit in @audits {
    is_no_worse(@cases[student], (old @audits)[student], audit, @equivalences)
  }

  // Each student who took the courses has one gain, which is the change in their audit. Nobody
  // else's audit changes.
  claim result.equivalence == equivalence and result.explains(old @audits, @audits)
  claim every student, case in @cases { result.lists(student) == case.took_all(equivalence) }

  // The repeats spared are the rise in requirements met, and the credits recovered are the fall in
  // credits lost.
  claim result.spared() == met_in(@audits) - met_in(old @audits)
  claim result.recovered() == lost_in(old @audits) - lost_in(@audits)

  // It does just what was forecast.
  claim result == (old self).preview(equivalence)

  var equivalences = copy @equivalences
  equivalences.add(equivalence)
  refits = @refits(equivalence, equivalences)
  effect = @effect_of(equivalence, refits)
  audits = List.filled_by(@audits.size, student => refits.get(student) else @audits[student])

  prove every student, case in @cases { audits[student].is_right(case, equivalences) } by {
    if not refits.has(student) {
      other_courses_change_nothing(case, @audits[student], @equivalences, equivalences, equivalence)
    }
  }

  prove effect.explains(@audits, audits)
  prove every student, audit in audits { follows(@audits[student], audit) }
  proof gains_add_up(effect.gains, @audits, audits)
  (@audits, @equivalences) = (audits, equivalences)
  effect
}

// Says what `add` would do.
pub fn Cohort.preview(self, equivalence: Equivalence) -> Effect {
  var equivalences = copy @equivalences
  equivalences.add(equivalence)
  @effect_of(equivalence, @refits(equivalence, equivalences))
}

// Returns a new audit for each student who took the courses of `added`.
fn Cohort.refits(self, added: Equivalence, equivalences: Equivalences) -> Map<Size, Audit> {
  proved require equivalences.includes(@equivalences)
  claim every student, audit in result { @is_refit(student, audit, equivalences) }
  claim every student, case in @cases { result.has(student) == case.took_all(added) }

  takers = @takers.get(added.course) else return Map()
  var refits = Map<Size, Audit>()
  for student in takers {
    invariant every done, audit in refits { @is_refit(done, audit, equivalences) }
    invariant every taker in takers {
      refits.has(taker) or _rest.has(taker) or not @cases[taker].took_all(added)
    }

    invariant every done, _ in refits { @cases[done].took_all(added) }

    if added.is_set() and not @cases[student].took_all(added) { continue }
    refits[student] = Audit(@cases[student], equivalences, earlier: @audits[student].fit)
  }

  refits
}

spec fn Cohort.is_refit(self, student: Size, audit: Audit, equivalences: Equivalences) -> Bool {
  student < @cases.size
    and audit.is_right(@cases[student], equivalences)
    and is_no_worse(@cases[student], @audits[student], audit, equivalences)
}

// A student meets no fewer requirements. With no complete set, each one that was met is still met.
spec fn is_no_worse(case: Case, before: Audit, after: Audit, equivalences: Equivalences) -> Bool {
  after.fit.size >= before.fit.size
    and (case.has_complete_set(equivalences) or keeps_places(before, after))
}

fn Cohort.effect_of(self, equivalence: Equivalence, refits: Map<Size, Audit>) -> Effect {
  proved require every student, _ in refits { student < @audits.size }
  claim result.equivalence == equivalence
  claim result.gains.all_distinct(gain => gain.student)
  claim every gain in result.gains {
    refits.get(gain.student) is some(after) and gain.is_between(@audits[gain.student], after)
  }

  claim every student, _ in refits { result.gains.any(gain => gain.student == student) }

  gains = refits.map((student, after) => Gain(student, @audits[student], after))
  Effect { equivalence, gains }
}

// The cohort once some equivalences have been tried, and what each added to those before it.
pub data Trial { cohort: Cohort, effects: List<Effect> }

pub fn Trial.spared(self) -> Int { @effects.sum(effect => effect.spared()) }
pub fn Trial.recovered(self) -> Credits { @effects.sum(effect => effect.recovered()) }

pub fn Cohort.trying(self, equivalences: [Equivalence]) -> Trial {
  // It adds what was tried, and nothing else.
  claim result.cohort.equivalences.extends(@equivalences, equivalences)
  claim result.cohort.cases == @cases
  claim every student, audit in result.cohort.audits {
    is_no_worse(@cases[student], @audits[student], audit, result.cohort.equivalences)
  }

  // Together the effects count each repeat and each credit once.
  claim result.effects.map(effect => effect.equivalence) == equivalences
  claim result.spared() == met_in(result.cohort.audits) - met_in(@audits)
  claim result.recovered() == lost_in(@audits) - lost_in(result.cohort.audits)

  var cohort = copy self, effects = List<Effect>()
  for at, equivalence in equivalences {
    invariant cohort.equivalences.extends(@equivalences, equivalences[..at])
    invariant effects.map(it => it.equivalence) == equivalences[..at]
    invariant effects.sum(it => spared_by(it.gains)) == met_in(cohort.audits) - met_in(@audits)
    invariant effects.sum(it => recovered_by(it.gains)) == lost_in(@audits) - lost_in(cohort.audits)

    effects.push(cohort.add(equivalence))
  }

  Trial { cohort, effects }
}

// The page forecasts on top of the trials so far, and then runs them all again with one more.
pub proof fn a_trial_does_what_was_forecast(on_file: Cohort, tried: List<Equivalence>) {
  require tried.size > 0

  spec last = tried.size - 1
  claim if on_file.trying(tried[..last]) returns before and on_file.trying(tried) returns after {
    after.effects == before.effects + [before.cohort.preview(tried[last])]
  }

  // The two runs agree for as long as they're trying the same equivalences.
  prove every n in 0..=last {
    identical(
      Cohort.trying.given(on_file, tried).after(n).cohort,
      Cohort.trying.given(on_file, tried[..last]).after(n).cohort,
    )
      and Cohort.trying.given(on_file, tried).after(n).effects
        == Cohort.trying.given(on_file, tried[..last]).after(n).effects
  }
}
