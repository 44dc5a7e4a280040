// Passing another course doesn't cost credit.
//
// The student could always keep the awards that they had, with a better pass in place of a worse
// one. That way accepts no less, and an audit accepts at least as much as any way that meets as
// many.
import ../audit { Audit }
import ../awards { Award, the_same_lines_are_equal }
import ../case { Case, a_complete_set_earns, one_pass_is_best }
import ../equivalences { Equivalence, Equivalences }
import ../fit { Pairing, share_no_course }
import ../records { CourseId }
import ../ways { Way, is_one_to_one }
import ./most_accepted { accepted_is_kept, kept, kept_on, no_way_accepts_more }

// Another line, wherever it goes in a transcript, never lowers the credits accepted, unless the
// student has a complete set and then meets more requirements.
pub proof fn another_line_accepts_no_less(
  case: Case,
  longer: Case,
  added: Size,
  equivalences: Equivalences,
  before: Audit,
  after: Audit,
) {
  require added < longer.transcript.size and longer.transcript.without(added) == case.transcript
  require longer.degree == case.degree
  require before.is_right(case, equivalences) and after.is_right(longer, equivalences)
  claim after.total.accepted() >= before.total.accepted()
    or (longer.has_complete_set(equivalences) and after.fit.size > before.fit.size)

  spec change = Lengthening { case, longer, added, equivalences }
  spec carried = Way {
    fit: before.fit.map(it => change.carried_pairing(it)),
    awarded: before.awarded.map(it => change.carried(it)),
  }

  // The student's old way carries over to the longer transcript, and accepts no less there.
  prove case.allows_way(before.way(), equivalences)
  a_way_carries(change, before.way(), carried)
  prove every at in 0..case.transcript.size {
    change.keeps_course(at, before.awarded, carried.awarded)
  } by {
    a_course_stays_kept(change, before.awarded, carried.awarded, at)
  }

  displaces_one_line_at_most(change, before.awarded, carried.awarded, case.transcript.size)
  accepted_is_kept(case, before, equivalences, case.transcript.size)

  // And the new audit accepts at least as much as that.
  if not longer.has_complete_set(equivalences) or after.fit.size <= before.fit.size {
    no_way_accepts_more(longer, after, equivalences, carried)
  }
}

data Lengthening { case: Case, longer: Case, added: Size, equivalences: Equivalences }

spec fn Lengthening.is_sound(self) -> Bool {
  @added < @longer.transcript.size
    and @longer.transcript.without(@added) == @case.transcript
    and @longer.degree == @case.degree
}

spec fn has_course(case: Case, award: Award, course: CourseId) -> Bool {
  any line in 0..case.transcript.size {
    award.lines.has(line) and case.transcript[line].course.id == course
  }
}

spec fn Lengthening.is_carried(self, award: Award, carried: Award) -> Bool {
  award.counts_as == carried.counts_as and every course: CourseId {
    has_course(@case, award, course) == has_course(@longer, carried, course)
  }
}

// The same award, with its courses' lines in the longer transcript.
spec fn Lengthening.carried(self, award: Award) -> Award {
  opaque

  course = @case.transcript.get(award.lines[0])?.course.id else return award
  named = @equivalences.sets_with(course).first_where(set => @case.counts_by(award, set))
    else Equivalence { course, counts_as: award.counts_as }
  lines = @longer.lines_among(named, @longer.transcript.size)
  if lines.is_empty() { award } else { Award { ..award, lines } }
}

spec fn Lengthening.carried_pairing(self, pairing: Pairing) -> Pairing {
  Pairing { ..pairing, award: @carried(pairing.award) }
}

proof fn a_way_carries(change: Lengthening, before: Way, other: Way) {
  require change.is_sound() and change.case.allows_way(before, change.equivalences)
  require other.fit == before.fit.map(it => change.carried_pairing(it))
  require other.awarded == before.awarded.map(it => change.carried(it))
  claim change.longer.allows_way(other, change.equivalences)
  claim every award in before.awarded {
    any it in other.awarded { change.is_carried(award, it) }
  }

  prove every award in before.awarded {
    change.longer.earns(change.carried(award), change.equivalences)
      and change.is_carried(award, change.carried(award))
  } by {
    an_award_carries(change, award)
  }

  prove every a in before.awarded {
    every b in before.awarded { stay_apart(a, b, change.carried(a), change.carried(b)) }
  } by {
    awards_stay_apart(change, a, b, change.carried(a), change.carried(b))
  }

  prove is_one_to_one(other.awarded)
  prove every i, a in before.fit {
    every j, b in before.fit { i == j or share_no_course(other.fit[i], other.fit[j]) }
  } by {
    prove stay_apart(a.award, b.award, change.carried(a.award), change.carried(b.award))
  }
}

// Whether what differed in its courses still does, and what shared none still shares none.
spec fn stay_apart(a: Award, b: Award, new_a: Award, new_b: Award) -> Bool {
  (if new_a.lines == new_b.lines { a.lines == b.lines })
    and if any line: Size { new_a.lines.has(line) and new_b.lines.has(line) } {
      any line: Size { a.lines.has(line) and b.lines.has(line) }
    }
}

proof fn awards_stay_apart(change: Lengthening, a: Award, b: Award, new_a: Award, new_b: Award) {
  require change.case.earns(a, change.equivalences) and change.case.earns(b, change.equivalences)
  require change.longer.earns(new_a, change.equivalences)
  require change.is_carried(a, new_a) and change.is_carried(b, new_b)
  claim stay_apart(a, b, new_a, new_b)

  uses_best_passes(change.case, a, change.equivalences)
  uses_best_passes(change.case, b, change.equivalences)
  uses_best_passes(change.longer, new_a, change.equivalences)
  the_same_lines_are_equal(a.lines, b.lines)
}

proof fn uses_best_passes(case: Case, award: Award, equivalences: Equivalences) {
  require case.earns(award, equivalences)
  claim every line: Size {
    award.lines.has(line)
      == (line < case.transcript.size
        and case.is_best_pass(line, case.transcript.size)
        and has_course(case, award, case.transcript[line].course.id))
  }
}

proof fn an_award_carries(change: Lengthening, award: Award) {
  require change.is_sound() and change.case.earns(award, change.equivalences)
  claim change.longer.earns(change.carried(award), change.equivalences)
    and change.is_carried(award, change.carried(award))

  spec course = change.case.transcript[award.lines[0]].course.id
  spec size = change.longer.transcript.size
  one_pass_is_best(change.longer, course, size)
  if change.equivalences.sets_with(course).first_where(it => change.case.counts_by(award, it))
      is some(set) {
    a_complete_set_earns(change.longer, set, change.equivalences, course)
    prove change.longer.counts_by(change.carried(award), set)
    has_just_its_courses(change.case, award, set)
    has_just_its_courses(change.longer, change.carried(award), set)
  } else {
    spec alone = Equivalence { course, counts_as: award.counts_as }
    spec lines = change.longer.lines_among(alone, size)
    prove lines.size == 1 and change.carried(award).lines == lines
  }
}

proof fn has_just_its_courses(case: Case, award: Award, set: Equivalence) {
  require case.counts_by(award, set)
  claim every course: CourseId { has_course(case, award, course) == set.names(course) }

  prove every course: CourseId {
    if set.names(course) { has_course(case, award, course) }
  } by {
    one_pass_is_best(case, course, case.transcript.size)
  }
}

// Whether a line that was accepted still has its course's best pass accepted.
spec fn Lengthening.keeps_course(self, at: Size, before: [Award], after: [Award]) -> Bool {
  require at < @case.transcript.size

  not @case.keeps(at, before, @equivalences) or every line, attempt in @longer.transcript {
    if attempt.course.id == @case.transcript[at].course.id
        and @longer.is_best_pass(line, @longer.transcript.size) {
      @longer.keeps(line, after, @equivalences)
    }
  }
}

proof fn a_course_stays_kept(change: Lengthening, before: [Award], after: [Award], at: Size) {
  require change.is_sound() and at < change.case.transcript.size
  require every award in before {
    any it in after { change.is_carried(award, it) }
  }

  require every award in after { change.longer.earns(award, change.equivalences) }
  claim change.keeps_course(at, before, after)

  spec course = change.case.transcript[at].course.id
  prove every set: Equivalence {
    if change.case.completes(set) { change.longer.completes(set) }
  }

  if before.first_where(it => it.lines.has(at)) is some(award)
      and after.first_where(it => change.is_carried(award, it)) is some(carried) {
    prove has_course(change.longer, carried, course)
  }
}

// Among the first `count` lines, the added one displaces no more than the best pass of its own
// course, and is then accepted for as much.
proof fn displaces_one_line_at_most(
  change: Lengthening,
  before: [Award],
  after: [Award],
  count: Size,
) {
  require change.is_sound() and count <= change.case.transcript.size
  require every at in 0..change.case.transcript.size { change.keeps_course(at, before, after) }

  spec course = change.longer.transcript[change.added].course.id
  spec prize = kept_on(change.longer, change.added, after, change.equivalences)
  spec end = if change.added <= count { count + 1 } else { count }
  spec had_pass = any at in 0..count {
    change.case.transcript[at].course.id == course
      and change.case.is_best_pass(at, change.case.transcript.size)
  }

  claim kept(change.case, before, change.equivalences, count)
      + (if change.added < end { prize } else { 0 })
    <= kept(change.longer, after, change.equivalences, end) + (if had_pass { prize } else { 0 })

  if count > 0 {
    displaces_one_line_at_most(change, before, after, count - 1)
    a_line_stays_or_is_displaced(change, before, after, count - 1)
  }
}

proof fn a_line_stays_or_is_displaced(
  change: Lengthening,
  before: [Award],
  after: [Award],
  at: Size,
) {
  require change.is_sound() and at < change.case.transcript.size
  require change.keeps_course(at, before, after)

  spec moved = if at < change.added { at } else { at + 1 }
  spec had = kept_on(change.case, at, before, change.equivalences)
  claim had <= kept_on(change.longer, moved, after, change.equivalences)
    or (change.case.transcript[at].course.id == change.longer.transcript[change.added].course.id
      and change.case.is_best_pass(at, change.case.transcript.size)
      and had <= kept_on(change.longer, change.added, after, change.equivalences))
}
