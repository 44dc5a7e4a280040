// What a student's courses and sets could be awarded, and which lines need no award.
part of case

pub fn Case.candidates(self, equivalences: Equivalences) -> List<Award> {
  claim @are_candidates(result, equivalences)

  var candidates = List<Award>()
  for at, attempt in @transcript {
    invariant every award: Award {
      candidates.has(award) == (award.lines[0] < at and @earns(award, equivalences))
    }

    codes = equivalences.codes_for(attempt.course.id)
    sets = equivalences.sets_with(attempt.course.id)
    if (codes.is_empty() and sets.is_empty()) or not @is_preferred(at) { continue }
    candidates += codes.map(counts_as => Award { lines: [at], counts_as })
    candidates += sets.filter_map(set => @award_by(set, at))
  }

  candidates
}

// A set's award is listed under the first of its lines.
fn Case.award_by(self, set: Equivalence, first: Size) -> Award? {
  claim every award: Award {
    (result == award) == (award.lines[0] == first and @counts_by(award, set))
  }

  counts_as = try set.counts_as
  if not @completes(set) { return none }
  lines = @lines_of(set)
  if lines.first() != first { return none }
  Award { lines, counts_as }
}

pub spec fn Case.are_candidates(self, candidates: [Award], equivalences: Equivalences) -> Bool {
  every award: Award { candidates.has(award) == @earns(award, equivalences) }
}

// Whether a course, or a complete set, counts as one of ours, even if the degree doesn't ask for
// it.
pub spec fn Case.earns(self, award: Award, equivalences: Equivalences) -> Bool {
  first = award.lines[0]
  first < @transcript.size
    and @refusal(first, equivalences) is none
    and (@counts_alone(award, equivalences)
      or any set in equivalences.sets_with(@transcript[first].course.id) { @counts_by(award, set) })
}

spec fn Case.counts_alone(self, award: Award, equivalences: Equivalences) -> Bool {
  require award.lines[0] < @transcript.size

  award.lines.size == 1
    and equivalences.codes_for(@transcript[award.lines[0]].course.id).has(award.counts_as)
}

pub spec fn Case.counts_by(self, award: Award, set: Equivalence) -> Bool {
  set.counts_as == award.counts_as
    and @completes(set)
    and @lines_among(set, @transcript.size) == award.lines
}

// Whether a line needs no award. Its course counts as none of ours by itself, and it, or a complete
// set that it's in, is on file only as an elective.
pub fn Case.is_elective(self, at: Size, equivalences: Equivalences) -> Bool {
  require at < @transcript.size
  claim result == @needs_no_award(@transcript[at].course.id, equivalences)

  course = @transcript[at].course.id
  if not equivalences.codes_for(course).is_empty() { return false }
  if equivalences.accepts(course) { return true }
  sets = equivalences.sets_with(course)
  sets.any(set => {
    sets.all(it => it.counts_as is none or not it.has_courses_of(set)) and @completes(set)
  })
}

pub spec fn Case.needs_no_award(self, course: CourseId, equivalences: Equivalences) -> Bool {
  equivalences.codes_for(course).is_empty()
    and (equivalences.accepts(course) or any set in equivalences.sets_with(course) {
      @completes(set) and every other in equivalences.sets_with(course) {
        if other.has_courses_of(set) { other.counts_as is none }
      }
    })
}

// What an award would win for each line, in hundredths of a credit.
pub spec fn Case.stakes(self, equivalences: Equivalences) -> [Int] {
  @transcript.map(it => if @needs_no_award(it.course.id, equivalences) {
    0
  } else {
    it.credits.units
  })
}

// Whether a line is accepted, given what's awarded.
pub fn Case.keeps(self, at: Size, awarded: [Award], equivalences: Equivalences) -> Bool {
  require at < @transcript.size

  @refusal(at, equivalences) is none and (is_covered(at, awarded) or @is_elective(at, equivalences))
}

pub spec fn Case.allows(self, pairing: Pairing, equivalences: Equivalences) -> Bool {
  @earns(pairing.award, equivalences) and asks_for(@degree, pairing)
}

// Any way of using the student's courses that the rules allow, whether or not it's the best.
pub spec fn Case.allows_fit(self, fit: [Pairing], equivalences: Equivalences) -> Bool {
  has_no_clash(fit) and every pairing in fit { @allows(pairing, equivalences) }
}

pub spec fn Case.allows_way(self, way: Way, equivalences: Equivalences) -> Bool {
  way.is_sound(@degree) and every award in way.awarded { @earns(award, equivalences) }
}

pub spec fn Case.is_best(self, fit: [Pairing], equivalences: Equivalences) -> Bool {
  @allows_fit(fit, equivalences) and every other: List<Pairing> {
    if @allows_fit(other, equivalences) { other.size <= fit.size }
  }
}

// A set is listed under each of its courses, so none of a complete set's lines is refused.
pub proof fn uses_no_refused_line(
  case: Case,
  award: Award,
  equivalences: Equivalences,
  line: Size,
) {
  require case.earns(award, equivalences) and award.lines.has(line)
  claim line < case.transcript.size and case.refusal(line, equivalences) is none
}

pub proof fn a_complete_set_earns(
  case: Case,
  set: Equivalence,
  equivalences: Equivalences,
  course: CourseId,
) {
  require equivalences.sets_with(course).has(set)
    and case.completes(set)
    and set.counts_as is not none
  claim any award: Award {
    case.counts_by(award, set) and case.earns(award, equivalences)
  }

  one_pass_is_best(case, course, case.transcript.size)
  spec lines = case.lines_among(set, case.transcript.size)
  prove equivalences.sets_with(case.transcript[lines[0]].course.id).has(set)
  if set.counts_as is some(counts_as) {
    spec award = Award { lines, counts_as }
    prove case.counts_by(award, set) and case.earns(award, equivalences)
  }
}
