// Decides what becomes of each credit on one student's transcript.
import ./awards { Award, is_set }
import ./ways { Way, asks_for, awarded_with, is_covered, options_for }
import ./credits { Credits, Split }
import ./duplicates { has_rivals, is_largest, is_settled, no_rivals_are_settled, settle }
import ./equivalences { Equivalence, Equivalences }
import ./fit { Pairing, best_fit, fills, has_no_clash, share_no_course }
import ./most_credit { Contest }
import ./records { Amount, Attempt, CourseId, Degree }

// A course is `incomplete` if its only equivalences are sets that the student hasn't completed.
pub type Refusal = low_grade | retaken | no_equivalence | incomplete

// All that an audit depends on, apart from the equivalences.
pub data Case { transcript: List<Attempt>, degree: Degree }

// `splits` has an item for each line of the transcript.
pub data Audit { fit: List<Pairing>, awarded: List<Award> = [], splits: List<Split>, total: Split }

// Each line's credits, in hundredths.
fn Case.credits(self) -> List<Int> { @transcript.map(attempt => attempt.credits.units) }

// The reasons that come before duplicates. A line with none of them competes with the others.
pub fn Case.refusal(self, at: Size, equivalences: Equivalences) -> Refusal? {
  require at < @transcript.size
  claim (result is none)
    == (@is_best_pass(at, @transcript.size)
      and @has_equivalence(@transcript[at].course.id, equivalences))

  attempt = @transcript[at]
  if not attempt.grade.transfers { return :low_grade }
  if not @is_preferred(at) { return :retaken }
  if equivalences.accepts(attempt.course.id) { return none }

  sets = equivalences.sets_with(attempt.course.id)
  if sets.is_empty() { return :no_equivalence }
  if sets.any(set => @completes(set)) { none } else { :incomplete }
}

// Of the passes of one course, only the one with the most credits is accepted, and of equals the
// last.
fn Case.is_preferred(self, at: Size) -> Bool {
  require at < @transcript.size
  claim result == @is_best_pass(at, @transcript.size)

  attempt = @transcript[at]
  for other_at, other in @transcript {
    if other.course.id != attempt.course.id or not other.grade.transfers { continue }
    if (other.credits, other_at) > (attempt.credits, at) { return false }
  }

  attempt.grade.transfers
}

fn Case.has_passed(self, course: CourseId) -> Bool {
  claim result == @passed(course)

  @transcript.any(attempt => attempt.course.id == course and attempt.grade.transfers)
}

pub fn Case.completes(self, set: Equivalence) -> Bool {
  claim result == every course: CourseId {
    if set.names(course) { @passed(course) }
  }

  @has_passed(set.course) and set.partners.all(code => @has_passed(set.partner(code)))
}

// The codes of a set's courses in which the student has no grade that transfers.
pub fn Case.missing_from(self, set: Equivalence) -> List<Text> {
  claim every code: Text {
    result.has(code) == (set.names(set.partner(code)) and not @passed(set.partner(code)))
  }

  set.codes().filter(code => not @has_passed(set.partner(code)))
}

// What's missing from the set that lacks fewest, and of equals the first.
pub fn Case.fewest_missing(self, sets: [Equivalence]) -> List<Text>? {
  sets.map(set => @missing_from(set)).min_by(missing => missing.size)
}

// The lines that stand for a set's courses. They're in the transcript's order, so that a set is the
// same however it was named.
fn Case.lines_of(self, set: Equivalence) -> List<Size> {
  claim result == @lines_among(set, @transcript.size)

  var lines = List<Size>()
  for at, attempt in @transcript {
    if set.names(attempt.course.id) and @is_preferred(at) { lines.push(at) }
  }

  lines
}

// The same, among the first `count` lines.
pub spec fn Case.lines_among(self, set: Equivalence, count: Size) -> [Size] {
  require count <= @transcript.size
  claim result.size <= count
  claim every later in 0..result.size {
    every earlier in 0..later { result[earlier] < result[later] }
  }

  claim every at: Size {
    result.has(at)
      == (at < count
        and set.names(@transcript[at].course.id)
        and @is_best_pass(at, @transcript.size))
  }

  if count == 0 { return [] }
  last = count - 1
  is_in_set = set.names(@transcript[last].course.id) and @is_best_pass(last, @transcript.size)
  if is_in_set { @lines_among(set, last) + [last] } else { @lines_among(set, last) }
}

pub spec fn Case.passed(self, course: CourseId) -> Bool {
  any attempt in @transcript {
    attempt.course.id == course and not attempt.grade.is_below_c()
  }
}

// An incomplete set gives nothing.
pub spec fn Case.has_equivalence(self, course: CourseId, equivalences: Equivalences) -> Bool {
  equivalences.accepts(course) or any set in equivalences.sets_with(course) { @completes(set) }
}

pub spec fn Case.has_complete_set(self, equivalences: Equivalences) -> Bool {
  any attempt in @transcript {
    any set in equivalences.sets_with(attempt.course.id) { @completes(set) }
  }
}

pub spec fn Case.took(self, course: CourseId) -> Bool {
  any attempt in @transcript { attempt.course.id == course }
}

// Whether the student took every course that an equivalence names, with any grade.
pub fn Case.took_all(self, equivalence: Equivalence) -> Bool {
  claim result == every course: CourseId {
    if equivalence.names(course) { @took(course) }
  }

  @has_taken(equivalence.course)
    and equivalence.partners.all(code => @has_taken(equivalence.partner(code)))
}

fn Case.has_taken(self, course: CourseId) -> Bool {
  claim result == @took(course)

  @transcript.any(attempt => attempt.course.id == course)
}

spec fn Case.passes(self, at: Size, course: CourseId) -> Bool {
  require at < @transcript.size

  @transcript[at].course.id == course and not @transcript[at].grade.is_below_c()
}

// Whether a line is the best pass of its course, among the first `count` lines.
pub spec fn Case.is_best_pass(self, at: Size, count: Size) -> Bool {
  require at < count <= @transcript.size

  pass = @transcript[at]
  not pass.grade.is_below_c() and every other in 0..count {
    if @passes(other, pass.course.id) {
      credits = @transcript[other].credits
      if other > at { credits < pass.credits } else { credits <= pass.credits }
    }
  }
}

// However often a course was taken, its credit is accepted no more than once. If it's on file,
// alone or in a complete set, and was ever passed with a C or better, one of its passes is
// accepted, unless that's a duplicate.
pub proof fn accepted_just_once(case: Case, equivalences: Equivalences, course: CourseId) {
  claim every i in 0..case.transcript.size {
    every j in 0..i {
      not (case.accepts(i, course, equivalences) and case.accepts(j, course, equivalences))
    }
  }

  claim (case.passed(course) and case.has_equivalence(course, equivalences))
    == any at in 0..case.transcript.size { case.accepts(at, course, equivalences) }

  one_pass_is_best(case, course, case.transcript.size)
}

// Among the first `count` lines, a course that has any pass has a best one.
pub proof fn one_pass_is_best(case: Case, course: CourseId, count: Size) {
  require count <= case.transcript.size
  claim if any at in 0..count { case.passes(at, course) } {
    any at in 0..count {
      case.transcript[at].course.id == course and case.is_best_pass(at, count)
    }
  }

  if count > 0 { one_pass_is_best(case, course, count - 1) }
}

spec fn Case.accepts(self, at: Size, course: CourseId, equivalences: Equivalences) -> Bool {
  require at < @transcript.size

  @transcript[at].course.id == course and @refusal(at, equivalences) is none
}

pub spec fn Case.allows(self, pairing: Pairing, equivalences: Equivalences) -> Bool {
  @earns(pairing.award, equivalences) and asks_for(@degree, pairing)
}

// Whether a course, or a complete set, counts as one of ours, even if the degree doesn't ask for
// it.
pub spec fn Case.earns(self, award: Award, equivalences: Equivalences) -> Bool {
  first = award.lines[0]
  first < @transcript.size
    and @refusal(first, equivalences) is none
    and (@counts_alone(award, equivalences)
      or any set in equivalences.sets_with(@transcript[first].course.id) { @counts_by(award, set) })
}

spec fn Case.counts_alone(self, award: Award, equivalences: Equivalences) -> Bool {
  require award.lines[0] < @transcript.size

  award.lines.size == 1
    and equivalences.codes_for(@transcript[award.lines[0]].course.id).has(award.counts_as)
}

pub spec fn Case.counts_by(self, award: Award, set: Equivalence) -> Bool {
  set.counts_as == award.counts_as
    and @completes(set)
    and @lines_among(set, @transcript.size) == award.lines
}

// A set is listed under each of its courses, so none of a complete set's lines is refused.
pub proof fn uses_no_refused_line(
  case: Case,
  award: Award,
  equivalences: Equivalences,
  line: Size,
) {
  require case.earns(award, equivalences) and award.lines.has(line)
  claim line < case.transcript.size and case.refusal(line, equivalences) is none

  sets = equivalences.sets_with(case.transcript[award.lines[0]].course.id)
  if sets.first_where(it => case.counts_by(award, it)) is some(set) {
    prove case.lines_among(set, case.transcript.size).has(line)
  }
}

pub proof fn a_complete_set_earns(
  case: Case,
  set: Equivalence,
  equivalences: Equivalences,
  course: CourseId,
) {
  require equivalences.sets_with(course).has(set)
    and case.completes(set)
    and set.counts_as is not none
  claim any award: Award {
    case.counts_by(award, set) and case.earns(award, equivalences)
  }

  one_pass_is_best(case, course, case.transcript.size)
  spec lines = case.lines_among(set, case.transcript.size)
  prove equivalences.sets_with(case.transcript[lines[0]].course.id).has(set)
  if set.counts_as is some(counts_as) {
    spec award = Award { lines, counts_as }
    prove case.counts_by(award, set) and case.earns(award, equivalences)
  }
}

// Any way of using the student's courses that the rules allow, whether or not it's the best.
pub spec fn Case.allows_fit(self, fit: [Pairing], equivalences: Equivalences) -> Bool {
  has_no_clash(fit) and every pairing in fit { @allows(pairing, equivalences) }
}

pub spec fn Case.allows_way(self, way: Way, equivalences: Equivalences) -> Bool {
  way.is_sound(@degree) and every award in way.awarded { @earns(award, equivalences) }
}

pub spec fn Case.is_best(self, fit: [Pairing], equivalences: Equivalences) -> Bool {
  @allows_fit(fit, equivalences) and every other: List<Pairing> {
    if @allows_fit(other, equivalences) { other.size <= fit.size }
  }
}

pub spec fn Case.are_candidates(self, candidates: [Award], equivalences: Equivalences) -> Bool {
  every award: Award { candidates.has(award) == @earns(award, equivalences) }
}

fn Case.candidates(self, equivalences: Equivalences) -> List<Award> {
  claim @are_candidates(result, equivalences)

  var candidates = List<Award>()
  for at, attempt in @transcript {
    invariant every award: Award {
      candidates.has(award) == (award.lines[0] < at and @earns(award, equivalences))
    }

    codes = equivalences.codes_for(attempt.course.id)
    sets = equivalences.sets_with(attempt.course.id)
    if (codes.is_empty() and sets.is_empty()) or not @is_preferred(at) { continue }
    candidates += codes.map(counts_as => Award { lines: [at], counts_as })
    candidates += sets.filter_map(set => @award_by(set, at))
  }

  candidates
}

// A set's award is listed under the first of its lines.
fn Case.award_by(self, set: Equivalence, first: Size) -> Award? {
  claim every award: Award {
    (result == award) == (award.lines[0] == first and @counts_by(award, set))
  }

  counts_as = try set.counts_as
  if not @completes(set) { return none }
  lines = @lines_of(set)
  if lines.first() != first { return none }
  Award { lines, counts_as }
}

// Whether a line needs no award. Its course counts as none of ours by itself, and it, or a complete
// set that it's in, is on file only as an elective.
pub fn Case.is_elective(self, at: Size, equivalences: Equivalences) -> Bool {
  require at < @transcript.size
  claim result == @needs_no_award(@transcript[at].course.id, equivalences)

  course = @transcript[at].course.id
  if not equivalences.codes_for(course).is_empty() { return false }
  if equivalences.accepts(course) { return true }
  sets = equivalences.sets_with(course)
  sets.any(set => {
    sets.all(it => it.counts_as is none or not it.has_courses_of(set)) and @completes(set)
  })
}

pub spec fn Case.needs_no_award(self, course: CourseId, equivalences: Equivalences) -> Bool {
  equivalences.codes_for(course).is_empty()
    and (equivalences.accepts(course) or any set in equivalences.sets_with(course) {
      @completes(set) and every other in equivalences.sets_with(course) {
        if other.has_courses_of(set) { other.counts_as is none }
      }
    })
}

// What an award would win for each line, in hundredths of a credit.
pub spec fn Case.stakes(self, equivalences: Equivalences) -> [Int] {
  @transcript.map(it => if @needs_no_award(it.course.id, equivalences) {
    0
  } else {
    it.credits.units
  })
}

// Whether a line is accepted, given what's awarded.
pub fn Case.keeps(self, at: Size, awarded: [Award], equivalences: Equivalences) -> Bool {
  require at < @transcript.size

  @refusal(at, equivalences) is none and (is_covered(at, awarded) or @is_elective(at, equivalences))
}

// If a line is refused as a duplicate, this is the best of those that got what it counts as.
pub fn Case.winner_over(self, at: Size, audit: Audit, equivalences: Equivalences) -> Award? {
  if is_covered(at, audit.awarded) or @is_elective(at, equivalences) { return none }
  lost = @candidates(equivalences).filter(it => it.lines.has(at))
  audit.awarded
    .filter(winner => lost.any(it => it.counts_as == winner.counts_as))
    .min_by(winner => winner.rank(@credits()))
}

fn Case.best_way(self, equivalences: Equivalences, earlier: [Pairing]) -> Way {
  proved require has_no_clash(earlier)
  claim @is_best(result.fit, equivalences) and @settles(result.fit, result.awarded, equivalences)
  claim every pairing in result.fit { result.awarded.has(pairing.award) }
  claim @has_complete_set(equivalences)
    or every pairing in earlier { fills(result.fit, pairing.place) }

  candidates = @candidates(equivalences)
  way = @way_among(candidates, equivalences, earlier)

  // Only a set can make it worth giving up a place.
  if not candidates.any(it => is_set(it.lines))
      and not earlier.all(it => fills(way.fit, it.place)) {
    panic("the search gave up a place")
  }

  way
}

fn Case.way_among(
  self,
  candidates: [Award],
  equivalences: Equivalences,
  earlier: [Pairing],
) -> Way {
  proved require has_no_clash(earlier) and @are_candidates(candidates, equivalences)
  claim is_settled(result, candidates, @degree, @transcript, @stakes(equivalences))
  claim is_largest(result.fit, candidates, @degree)

  credits = @credits()
  if not has_rivals(candidates) {
    fit = best_fit(options_for(candidates, @degree), credits, earlier)
    way = Way { awarded: awarded_with(fit, candidates), fit }
    proof no_rivals_are_settled(way, candidates, @degree, @transcript, @stakes(equivalences))
    return way
  }

  stakes =
    List.filled_by(credits.size, at => if @is_elective(at, equivalences) { 0 } else { credits[at] })
  settle(candidates, Contest { degree: @degree, credits, stakes }, @transcript, earlier)
}

// `earlier` is the student's fit from before some of these equivalences were added, if any were.
pub fn Case.audit(self, equivalences: Equivalences, earlier: [Pairing] = []) -> Audit {
  proved require @allows_fit(earlier, equivalences)
  claim @is_right(result, equivalences)
  claim result.fit.size >= earlier.size
  claim @has_complete_set(equivalences)
    or every pairing in earlier { fills(result.fit, pairing.place) }

  Way { fit, awarded } = take @best_way(equivalences, earlier)
  var splits = List<Split>(), total = Split {}
  for at, attempt in @transcript {
    invariant splits.size == at and adds_up(splits, total) and @uses_room(total)
    invariant every done, split in splits {
      @is_right_outcome(done, split, fit, awarded, equivalences)
    }

    prove every pairing in fit {
      if pairing.award.lines.has(at) { @refusal(at, equivalences) is none }
    } by {
      uses_no_refused_line(self, pairing.award, equivalences, at)
    }

    split = if fit.any(pairing => pairing.award.lines.has(at)) {
      Split { required: attempt.credits }
    } else if not @keeps(at, awarded, equivalences) {
      Split { refused: attempt.credits }
    } else {
      elective = min(attempt.credits, @degree.elective_room - total.elective)
      Split { elective, surplus: attempt.credits - elective }
    }

    total.add(split)
    splits.push(split)
  }

  Audit { fit, awarded, splits, total }
}

pub spec fn Case.is_right(self, audit: Audit, equivalences: Equivalences) -> Bool {
  // No course fills two requirements, and no other use of the courses would meet more.
  @is_best(audit.fit, equivalences)
    // Each course's credits add up across the four outcomes, and so do the student's.
    and audit.splits.size == @transcript.size
    and (every at, split in audit.splits { accounts_for(split, @transcript[at].credits) })
    and accounts_for(audit.total, @transcript.sum(attempt => attempt.credits))
    and adds_up(audit.splits, audit.total)
    and @uses_room(audit.total)
    and @settles(audit.fit, audit.awarded, equivalences)
    and every at, split in audit.splits {
      @is_right_outcome(at, split, audit.fit, audit.awarded, equivalences)
    }
}

pub spec fn Case.settles(
  self,
  fit: List<Pairing>,
  awarded: List<Award>,
  equivalences: Equivalences,
) -> Bool {
  opaque

  any candidates: List<Award> {
    @are_candidates(candidates, equivalences)
      and is_settled(Way { fit, awarded }, candidates, @degree, @transcript, @stakes(equivalences))
  }
}

// Nobody is promised more electives than the degree has, or loses credit while there's room.
pub spec fn Case.uses_room(self, total: Split) -> Bool {
  total.elective <= @degree.elective_room
    and (total.surplus == 0 or total.elective == @degree.elective_room)
}

// Credit is required just when it's in the fit, and refused just when there's a reason.
pub spec fn Case.is_right_outcome(
  self,
  at: Size,
  split: Split,
  fit: [Pairing],
  awarded: [Award],
  equivalences: Equivalences,
) -> Bool {
  require at < @transcript.size

  credits = @transcript[at].credits
  is_used = fit.any(pairing => pairing.award.lines.has(at))
  split.required == (if is_used { credits } else { 0 })
    and split.refused == (if @keeps(at, awarded, equivalences) { 0 } else { credits })
}

pub spec fn accounts_for(split: Split, earned: Credits) -> Bool {
  split.required + split.elective + split.surplus + split.refused == earned
    and split.required >= 0
    and split.elective >= 0
    and split.surplus >= 0
    and split.refused >= 0
}

pub spec fn adds_up(splits: [Split], total: Split) -> Bool {
  total.required == splits.sum(it => it.required)
    and total.elective == splits.sum(it => it.elective)
    and total.surplus == splits.sum(it => it.surplus)
    and total.refused == splits.sum(it => it.refused)
}

// A requirement is met by a course that counts as it alone, or by the whole of a set.
pub proof fn a_set_counts_whole(case: Case, audit: Audit, equivalences: Equivalences, at: Size) {
  require case.is_right(audit, equivalences) and at < audit.fit.size

  spec pairing = audit.fit[at]
  spec first = case.transcript[pairing.award.lines[0]].course.id
  claim (not is_set(pairing.award.lines)
      and equivalences.codes_for(first).has(pairing.award.counts_as))
    or any set in equivalences.sets_with(first) {
      set.counts_as == pairing.award.counts_as and every course: CourseId {
        if set.names(course) { case.spends_whole(course, at, audit) }
      }
    }

  if equivalences.sets_with(first).first_where(it => case.counts_by(pairing.award, it))
      is some(set) {
    prove every course: CourseId {
      if set.names(course) { case.spends_whole(course, at, audit) }
    } by {
      each_course_is_spent(case, audit, equivalences, at, set, course)
    }
  }
}

proof fn each_course_is_spent(
  case: Case,
  audit: Audit,
  equivalences: Equivalences,
  at: Size,
  set: Equivalence,
  course: CourseId,
) {
  require case.is_right(audit, equivalences) and at < audit.fit.size
  require case.counts_by(audit.fit[at].award, set) and set.names(course)
  claim case.spends_whole(course, at, audit)

  spec size = case.transcript.size
  one_pass_is_best(case, course, size)
  prove every line in 0..size {
    if case.transcript[line].course.id == course and case.is_best_pass(line, size) {
      audit.fit[at].award.lines.has(line)
        and audit.splits[line].required == case.transcript[line].credits
    }
  } by {
    prove case.lines_among(set, size).has(line)
  }

  prove every line in 0..size {
    every other in audit.fit {
      if other.award.lines.has(line) { case.is_best_pass(line, size) }
    }
  } by {
    uses_no_refused_line(case, other.award, equivalences, line)
  }
}

// Whether a course was passed, and has all of that pass's credits required for this pairing of the
// fit, while no line of it is used in any other.
spec fn Case.spends_whole(self, course: CourseId, at: Size, audit: Audit) -> Bool {
  require at < audit.fit.size and audit.splits.size == @transcript.size

  (any line in 0..@transcript.size {
    @passes(line, course)
      and audit.fit[at].award.lines.has(line)
      and audit.splits[line].required == @transcript[line].credits
  })
    and every line, attempt in @transcript {
      every other_at, other in audit.fit {
        attempt.course.id != course or other_at == at or not other.award.lines.has(line)
      }
    }
}

// An audit isn't affected by an equivalence that names a course which the student didn't take.
pub proof fn other_courses_change_nothing(
  case: Case,
  audit: Audit,
  before: Equivalences,
  after: Equivalences,
  added: Equivalence,
) {
  require case.is_right(audit, before)
  require after.extends(before, [added]) and not case.took_all(added)
  claim case.is_right(audit, after)

  prove not case.completes(added)
  prove every attempt in case.transcript {
    case.has_equivalence(attempt.course.id, before)
      == case.has_equivalence(attempt.course.id, after)
  }

  prove every award: Award { case.earns(award, before) == case.earns(award, after) } by {
    earns_the_same(case, award, before, after, added)
  }

  prove every attempt in case.transcript {
    case.needs_no_award(attempt.course.id, before) == case.needs_no_award(attempt.course.id, after)
  } by {
    needs_the_same(case, attempt.course.id, before, after, added)
  }

  prove case.stakes(before) == case.stakes(after)
}

proof fn needs_the_same(
  case: Case,
  course: CourseId,
  before: Equivalences,
  after: Equivalences,
  added: Equivalence,
) {
  require after.extends(before, [added]) and not case.took_all(added) and not case.completes(added)
  require case.took(course)
  claim case.needs_no_award(course, before) == case.needs_no_award(course, after)

  prove every code: Text {
    before.codes_for(course).has(code) == after.codes_for(course).has(code)
  }

  prove before.codes_for(course).is_empty() == after.codes_for(course).is_empty()
  prove every set: Equivalence {
    if case.completes(set) {
      before.sets_with(course).has(set) == after.sets_with(course).has(set)
    }
  }
}

proof fn earns_the_same(
  case: Case,
  award: Award,
  before: Equivalences,
  after: Equivalences,
  added: Equivalence,
) {
  require after.extends(before, [added]) and not case.took_all(added) and not case.completes(added)
  claim case.earns(award, before) == case.earns(award, after)

  if award.lines[0] < case.transcript.size {
    spec course = case.transcript[award.lines[0]].course.id
    prove every set: Equivalence {
      if case.counts_by(award, set) {
        before.sets_with(course).has(set) == after.sets_with(course).has(set)
      }
    }
  }
}

// Adding equivalences never reduces the requirements met.
pub proof fn more_equivalences_meet_no_fewer(
  case: Case,
  fewer: Equivalences,
  more: Equivalences,
  before: List<Pairing>,
  after: List<Pairing>,
) {
  require more.includes(fewer) and case.is_best(before, fewer) and case.is_best(after, more)
  claim after.size >= before.size
}

// A course or a set never sits in a place that an unused one is waiting for, if it could move to a
// place that's open. The only thing that stops such a move is that it would award one of our
// courses twice.
pub proof fn no_flexible_course_blocks(
  case: Case,
  equivalences: Equivalences,
  fit: List<Pairing>,
  at: Size,
  moved: Pairing,
  waiting: Pairing,
) {
  require case.is_best(fit, equivalences) and at < fit.size
  require case.allows(moved, equivalences) and case.allows(waiting, equivalences)
  require moved.award.lines == fit[at].award.lines and not fills(fit, moved.place)
  require waiting.place == fit[at].place and every other in fit { share_no_course(other, waiting) }
  claim moved.award.counts_as == waiting.award.counts_as or any i, other in fit {
    i != at
      and (other.award.counts_as == moved.award.counts_as
        or other.award.counts_as == waiting.award.counts_as)
  }

  pigeonhole_in_range(fit + [waiting], pairing => pairing.award.lines[0], 0, case.transcript.size)
  prove not case.allows_fit(fit.with_item_at(at, moved) + [waiting], equivalences)
}
