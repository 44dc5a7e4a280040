// One student's transcript and degree: which lines stand for their courses, and which are refused
// before any duplicates are settled.
import ./awards { Award }
import ./equivalences { Equivalence, Equivalences }
import ./fit { Pairing, has_no_clash }
import ./records { Attempt, CourseId, Degree }
import ./ways { Way, asks_for, is_covered }

part candidates

// A course is `incomplete` if its only equivalences are sets that the student hasn't completed.
pub type Refusal = low_grade | retaken | no_equivalence | incomplete

// All that an audit depends on, apart from the equivalences.
pub data Case { transcript: List<Attempt>, degree: Degree }

// Each line's credits, in hundredths.
pub fn Case.credits(self) -> List<Int> { @transcript.map(attempt => attempt.credits.units) }

// The reasons that come before duplicates. A line with none of them competes with the others.
pub fn Case.refusal(self, at: Size, equivalences: Equivalences) -> Refusal? {
  require at < @transcript.size
  claim (result is none)
    == (@is_best_pass(at, @transcript.size)
      and @has_equivalence(@transcript[at].course.id, equivalences))

  attempt = @transcript[at]
  if not attempt.grade.transfers { return :low_grade }
  if not @is_preferred(at) { return :retaken }
  if equivalences.accepts(attempt.course.id) { return none }

  sets = equivalences.sets_with(attempt.course.id)
  if sets.is_empty() { return :no_equivalence }
  if sets.any(set => @completes(set)) { none } else { :incomplete }
}

// Of the passes of one course, only the one with the most credits is accepted, and of equals the
// last.
fn Case.is_preferred(self, at: Size) -> Bool {
  require at < @transcript.size
  claim result == @is_best_pass(at, @transcript.size)

  attempt = @transcript[at]
  for other_at, other in @transcript {
    if other.course.id != attempt.course.id or not other.grade.transfers { continue }
    if (other.credits, other_at) > (attempt.credits, at) { return false }
  }

  attempt.grade.transfers
}

pub fn Case.has_passed(self, course: CourseId) -> Bool {
  claim result == @passed(course)

  @transcript.any(attempt => attempt.course.id == course and attempt.grade.transfers)
}

pub fn Case.completes(self, set: Equivalence) -> Bool {
  claim result == every course: CourseId {
    if set.names(course) { @passed(course) }
  }

  @has_passed(set.course) and set.partners.all(code => @has_passed(set.partner(code)))
}

// The lines that stand for a set's courses. They're in the transcript's order, so that a set is the
// same however it was named.
fn Case.lines_of(self, set: Equivalence) -> List<Size> {
  claim result == @lines_among(set, @transcript.size)

  var lines = List<Size>()
  for at, attempt in @transcript {
    if set.names(attempt.course.id) and @is_preferred(at) { lines.push(at) }
  }

  lines
}

// The same, among the first `count` lines.
pub spec fn Case.lines_among(self, set: Equivalence, count: Size) -> [Size] {
  require count <= @transcript.size
  claim result.size <= count
  claim every later in 0..result.size {
    every earlier in 0..later { result[earlier] < result[later] }
  }

  claim every at: Size {
    result.has(at)
      == (at < count
        and set.names(@transcript[at].course.id)
        and @is_best_pass(at, @transcript.size))
  }

  if count == 0 { return [] }
  last = count - 1
  is_in_set = set.names(@transcript[last].course.id) and @is_best_pass(last, @transcript.size)
  if is_in_set { @lines_among(set, last) + [last] } else { @lines_among(set, last) }
}

pub spec fn Case.passed(self, course: CourseId) -> Bool {
  any attempt in @transcript {
    attempt.course.id == course and not attempt.grade.is_below_c()
  }
}

// An incomplete set gives nothing.
pub spec fn Case.has_equivalence(self, course: CourseId, equivalences: Equivalences) -> Bool {
  equivalences.accepts(course) or any set in equivalences.sets_with(course) { @completes(set) }
}

pub spec fn Case.has_complete_set(self, equivalences: Equivalences) -> Bool {
  any attempt in @transcript {
    any set in equivalences.sets_with(attempt.course.id) { @completes(set) }
  }
}

pub spec fn Case.took(self, course: CourseId) -> Bool {
  any attempt in @transcript { attempt.course.id == course }
}

// Whether the student took every course that an equivalence names, with any grade.
pub fn Case.took_all(self, equivalence: Equivalence) -> Bool {
  claim result == every course: CourseId {
    if equivalence.names(course) { @took(course) }
  }

  @has_taken(equivalence.course)
    and equivalence.partners.all(code => @has_taken(equivalence.partner(code)))
}

fn Case.has_taken(self, course: CourseId) -> Bool {
  claim result == @took(course)

  @transcript.any(attempt => attempt.course.id == course)
}

pub spec fn Case.passes(self, at: Size, course: CourseId) -> Bool {
  require at < @transcript.size

  @transcript[at].course.id == course and not @transcript[at].grade.is_below_c()
}

// Whether a line is the best pass of its course, among the first `count` lines.
pub spec fn Case.is_best_pass(self, at: Size, count: Size) -> Bool {
  require at < count <= @transcript.size

  pass = @transcript[at]
  not pass.grade.is_below_c() and every other in 0..count {
    if @passes(other, pass.course.id) {
      credits = @transcript[other].credits
      if other > at { credits < pass.credits } else { credits <= pass.credits }
    }
  }
}

// Among the first `count` lines, a course that has any pass has a best one.
pub proof fn one_pass_is_best(case: Case, course: CourseId, count: Size) {
  require count <= case.transcript.size
  claim if any at in 0..count { case.passes(at, course) } {
    any at in 0..count {
      case.transcript[at].course.id == course and case.is_best_pass(at, count)
    }
  }

  if count > 0 { one_pass_is_best(case, course, count - 1) }
}
