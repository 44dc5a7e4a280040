// What it means to award our courses to a student's courses and sets, and what credit that gives.
import ./awards { Award }
import ./fit { Pairing, has_no_clash }
import ./records { Degree }

pub fn is_covered(line: Size, awards: [Award]) -> Bool { awards.any(it => it.lines.has(line)) }

// What some awards are worth, if each line that they cover is worth its stake, just once.
pub fn credit_of(awards: [Award], stakes: [Int]) -> Int {
  claim result == credit_among(awards, stakes, stakes.size)

  var credit = 0
  for line, stake in stakes {
    if stake != 0 and is_covered(line, awards) { credit += stake }
  }

  credit
}

// The same, among the first `count` lines.
pub spec fn credit_among(awards: [Award], stakes: [Int], count: Size) -> Int {
  require count <= stakes.size

  if count == 0 { return 0 }
  credit_among(awards, stakes, count - 1)
    + if is_covered(count - 1, awards) { stakes[count - 1] } else { 0 }
}

pub spec fn asks_for(degree: Degree, pairing: Pairing) -> Bool {
  pairing.place < degree.places.size
    and degree.places[pairing.place].courses.has(pairing.award.counts_as)
}

// Every place that each candidate could fill.
pub fn options_for(candidates: [Award], degree: Degree) -> List<Pairing> {
  claim every pairing: Pairing {
    result.has(pairing) == (candidates.has(pairing.award) and asks_for(degree, pairing))
  }

  var options = List<Pairing>()
  for award in candidates { add_options(Frozen.of(award), degree, edit options) }

  options
}

fn add_options(award: Frozen<Award>, degree: Degree, edit options: List<Pairing>) {
  claim every pairing: Pairing {
    options.has(pairing)
      == ((old options).has(pairing) or (pairing.award == award and asks_for(degree, pairing)))
  }

  for place, wanted in degree.places {
    if wanted.courses.has(award.counts_as) { options.push(Pairing { award, place }) }
  }
}

// Each of our courses goes to one course or set at most, and each of those gets one at most.
pub spec fn is_one_to_one(awarded: [Award]) -> Bool {
  every a in awarded {
    every b in awarded {
      a == b or (a.counts_as != b.counts_as and a.lines != b.lines)
    }
  }
}

// One way to settle a student's duplicates: what's awarded, and the requirements that it meets.
pub data Way { fit: List<Pairing>, awarded: List<Award> }

// Whatever meets a requirement is awarded the course that it meets it as.
pub spec fn Way.is_sound(self, degree: Degree) -> Bool {
  has_no_clash(@fit)
    and is_one_to_one(@awarded)
    and every pairing in @fit { @awarded.has(pairing.award) and asks_for(degree, pairing) }
}

pub spec fn Way.is_among(self, candidates: [Award], degree: Degree) -> Bool {
  @is_sound(degree) and every award in @awarded { candidates.has(award) }
}

// Whether a course or a set that could have `wanted` has been given one of ours, or lost that one.
pub spec fn is_decided(wanted: Award, awarded: [Award]) -> Bool {
  any award in awarded {
    award.counts_as == wanted.counts_as or award.lines == wanted.lines
  }
}

// Makes the awards that a fit relies on, and then each other candidate in turn that still can be.
pub fn awarded_with(fit: [Pairing], candidates: [Award]) -> List<Award> {
  claim if has_no_clash(fit) { is_one_to_one(result) }
  claim every pairing in fit { result.has(pairing.award) }
  claim every award in result {
    candidates.has(award) or any it in fit { award == it.award.value }
  }

  claim every award in candidates { is_decided(award, result) }

  var awarded = fit.map(it => it.award.value)
  for award in candidates {
    if not awarded.any(it => it.counts_as == award.counts_as or it.lines == award.lines) {
      awarded.push(award)
    }
  }

  awarded
}

pub proof fn more_awards_are_worth_no_less(
  fewer: [Award],
  more: [Award],
  stakes: [Int],
  count: Size,
) {
  require count <= stakes.size and every stake in stakes { stake >= 0 }
  require every line: Size {
    if is_covered(line, fewer) { is_covered(line, more) }
  }

  claim credit_among(fewer, stakes, count) <= credit_among(more, stakes, count)

  if count > 0 {
    more_awards_are_worth_no_less(fewer, more, stakes, count - 1)
  }
}
