// Which outside courses we accept, and which of our own courses they count as.
import json { Json }
import ./records { CourseId }

// `counts_as` is the code of one of our courses, or none for plain elective credit.
pub data Equivalence { course: CourseId, counts_as: Text? }
pub Equivalence is Json

type CodesByCourse = Map<CourseId, List<Text>>

// Every forecast works on a copy, so copies share what's on file. `changed` has all the codes of
// each course that has been added to since.
pub type Equivalences { on_file: Frozen<CodesByCourse>, changed: CodesByCourse = Map() }

pub fn Equivalences.new(list: [Equivalence]) -> Equivalences {
  claim every course: CourseId { result.accepts(course) == is_named(course, list) }
  claim every course: CourseId {
    every code: Text {
      result.codes_for(course).has(code) == list.has(Equivalence { course, counts_as: code })
    }
  }

  var gathered = Equivalences { on_file: Frozen.of(CodesByCourse()) }
  for equivalence in list { gathered.add(equivalence) }

  Equivalences { on_file: Frozen.of(gathered.changed) }
}

pub fn Equivalences.accepts(self, course: CourseId) -> Bool {
  @changed.has(course) or @on_file.has(course)
}

// The courses that are accepted, in the order that they were first named.
pub fn Equivalences.courses(self) -> List<CourseId> {
  claim every course: CourseId { result.has(course) == @accepts(course) }

  @on_file.keys() + @changed.keys().filter(course => not @on_file.has(course))
}

pub fn Equivalences.codes_for(self, course: CourseId) -> List<Text> {
  @changed.get(course) else @on_file.get(course) else []
}

// Whether adding this would change nothing. Any accepted course can already be an elective.
pub fn Equivalences.covers(self, equivalence: Equivalence) -> Bool {
  code = equivalence.counts_as else return @accepts(equivalence.course)
  @codes_for(equivalence.course).has(code)
}

pub fn Equivalences.add(edit self, equivalence: Equivalence) {
  claim @covers(equivalence) and @includes(old self)
  claim @extends(old self, [equivalence])
  claim (old self).covers(equivalence) == @agrees_on(equivalence.course, old self)
  claim every course: CourseId { course == equivalence.course or @agrees_on(course, old self) }

  var codes = @codes_for(equivalence.course)
  if equivalence.counts_as is some(code) and not codes.has(code) { codes.push(code) }
  @changed[equivalence.course] = codes
}

// Whether these are the ones from `before`, with all of `added` and nothing else.
pub spec fn Equivalences.extends(self, before: Equivalences, added: [Equivalence]) -> Bool {
  every course: CourseId {
    @accepts(course) == (before.accepts(course) or is_named(course, added)) and every code: Text {
      @codes_for(course).has(code)
        == (before.codes_for(course).has(code)
          or added.has(Equivalence { course, counts_as: code }))
    }
  }
}

spec fn is_named(course: CourseId, list: [Equivalence]) -> Bool {
  any equivalence in list { equivalence.course == course }
}

pub spec fn Equivalences.agrees_on(self, course: CourseId, other: Equivalences) -> Bool {
  @accepts(course) == other.accepts(course) and @codes_for(course) == other.codes_for(course)
}

pub spec fn Equivalences.includes(self, other: Equivalences) -> Bool {
  every course: CourseId {
    every code in other.codes_for(course) { @codes_for(course).has(code) }
  }
}
