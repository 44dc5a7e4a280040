// Which outside courses we accept, and which of our own courses they count as.
import json { Json }
import ./records { CourseId }

// `counts_as` is the code of one of our courses, or none for plain elective credit. If it's for a
// set, `partners` has the codes of the other courses, which are at the same college.
pub data Equivalence { course: CourseId, partners: List<Text> = [], counts_as: Text? }
pub Equivalence is Json

pub const max_set_size = 4

pub fn Equivalence.is_set(self) -> Bool { not @partners.is_empty() }
pub fn Equivalence.codes(self) -> List<Text> { [@course.code] + @partners }

pub fn Equivalence.courses(self) -> List<CourseId> {
  claim every course: CourseId { result.has(course) == @names(course) }

  [@course] + @partners.map(code => @partner(code))
}

pub fn Equivalence.partner(self, code: Str) -> CourseId {
  CourseId { college: @course.college, code }
}

pub fn Equivalence.names(self, course: CourseId) -> Bool {
  (course.code == @course.code or @partners.has(course.code)) and course.college == @course.college
}

// The order in which a set's courses are named doesn't matter.
pub fn Equivalence.has_courses_of(self, other: Equivalence) -> Bool {
  claim result == every course: CourseId { @names(course) == other.names(course) }

  other.names(@course)
    and @names(other.course)
    and @partners.all(code => other.names(@partner(code)))
    and other.partners.all(code => @names(other.partner(code)))
}

pub fn Equivalence.is_same(self, other: Equivalence) -> Bool {
  @counts_as == other.counts_as and @has_courses_of(other)
}

// The first line for each set, of those in the list.
pub fn distinct_sets(lines: [Equivalence]) -> List<Equivalence> {
  var firsts = Map<(Text, List<Text>), Equivalence>()
  for line in lines {
    _ = firsts.get_or_insert((line.course.college, line.codes().sorted()), line)
  }

  firsts.values()
}

// What's known of one course: whether it's accepted by itself, the codes that it then counts as,
// and the lines of the sets that it's in.
type Entry { is_accepted: Bool = false, codes: List<Text> = [], sets: List<Equivalence> = [] }
  claim @is_accepted or @codes.is_empty()

type Entries = Map<CourseId, Entry>

// Every forecast works on a copy, so copies share what's on file. `changed` has the whole entry of
// each course that has been added to since.
pub type Equivalences { on_file: Frozen<Entries>, changed: Entries = Map() }
  // A set is listed under each of its courses, and under no other.
  claim every course: CourseId {
    every set in @sets_with(course) {
      set.is_set() and set.names(course) and every other: CourseId {
        if set.names(other) { @sets_with(other).has(set) }
      }
    }
  }

pub fn Equivalences.new(list: [Equivalence]) -> Equivalences {
  claim every course: CourseId { result.accepts(course) == is_named_alone(course, list) }
  claim every course: CourseId {
    every code: Text {
      result.codes_for(course).has(code) == list.has(Equivalence { course, counts_as: code })
    }
  }

  claim every course: CourseId {
    every set: Equivalence {
      result.sets_with(course).has(set) == adds_set(list, set, course)
    }
  }

  var gathered = Equivalences { on_file: Frozen.of(Entries()) }
  spec empty = gathered
  for at, equivalence in list {
    invariant gathered.on_file == empty.on_file and gathered.extends(empty, list[..at])

    gathered.add(equivalence)
  }

  Equivalences { on_file: Frozen.of(gathered.changed) }
}

fn Equivalences.entry(self, course: CourseId) -> read Entry? {
  if @changed.get(course) is some(entry) { return entry }
  @on_file.get(course)
}

// Whether a course has an equivalence of its own, and so needs no other.
pub fn Equivalences.accepts(self, course: CourseId) -> Bool {
  @entry(course) is some(entry) and entry.is_accepted
}

// Whether a course has any equivalence, of its own or in a set.
pub fn Equivalences.names(self, course: CourseId) -> Bool {
  @accepts(course) or not @sets_with(course).is_empty()
}

// The courses that have any equivalence, in the order that they were first named.
pub fn Equivalences.courses(self) -> List<CourseId> {
  claim every course: CourseId { result.has(course) == @names(course) }

  known = @on_file.keys() + @changed.keys().filter(course => not @on_file.has(course))
  known.filter(course => @names(course))
}

// What a course counts as by itself.
pub fn Equivalences.codes_for(self, course: CourseId) -> List<Text> {
  entry = @entry(course) else return []
  entry.codes
}

// The lines of the sets that a course is in, in the order that they were added.
pub fn Equivalences.sets_with(self, course: CourseId) -> [Equivalence] {
  entry = @entry(course) else return []
  entry.sets
}

pub fn Equivalences.counts_as_ours(self, course: CourseId) -> Bool {
  not @codes_for(course).is_empty() or @sets_with(course).any(set => set.counts_as is not none)
}

// Whether adding this would change nothing. Whatever is accepted can already be an elective.
pub fn Equivalences.covers(self, equivalence: Equivalence) -> Bool {
  if equivalence.is_set() {
    return @sets_with(equivalence.course).any(set => {
      set.has_courses_of(equivalence)
        and (equivalence.counts_as is none or set.counts_as == equivalence.counts_as)
    })
  }

  code = equivalence.counts_as else return @accepts(equivalence.course)
  @codes_for(equivalence.course).has(code)
}

pub fn Equivalences.add(edit self, equivalence: Equivalence) {
  claim @covers(equivalence) and @includes(old self)
  claim @extends(old self, [equivalence])
  claim equivalence.is_set()
    or (old self).covers(equivalence) == @agrees_on(equivalence.course, old self)
  claim every course: CourseId { equivalence.names(course) or @agrees_on(course, old self) }

  if equivalence.is_set() {
    return list_under_each(equivalence, edit @changed, @on_file.value)
  }

  course = equivalence.course
  edit entry = @changed.get_or_insert(course, @on_file.get(course) else Entry {})
  entry.is_accepted = true
  if equivalence.counts_as is some(code) and not entry.codes.has(code) { entry.codes.push(code) }
}

fn list_under_each(set: Equivalence, edit changed: Entries, on_file: Entries) {
  claim every course: CourseId {
    gains(
      entry_in(changed, on_file, course),
      entry_in(old changed, on_file, course),
      set,
      set.names(course),
    )
  }

  courses = set.courses()
  for at, listed in courses {
    invariant every course: CourseId {
      gains(
        entry_in(changed, on_file, course),
        entry_in(old changed, on_file, course),
        set,
        courses[..at].has(course),
      )
    }

    changed.get_or_insert(listed, on_file.get(listed) else Entry {}).sets.push(set)
  }
}

spec fn entry_in(changed: Entries, on_file: Entries, course: CourseId) -> Entry {
  changed.get(course) else on_file.get(course) else Entry {}
}

// Whether an entry has just gained a set if `is_named`, and is otherwise as it was.
spec fn gains(after: Entry, before: Entry, set: Equivalence, is_named: Bool) -> Bool {
  after.is_accepted == before.is_accepted
    and after.codes == before.codes
    and if is_named {
      every other: Equivalence {
        after.sets.has(other) == (before.sets.has(other) or other == set)
      }
    } else {
      after.sets == before.sets
    }
}

// Whether these are the ones from `before`, with all of `added` and nothing else.
pub spec fn Equivalences.extends(self, before: Equivalences, added: [Equivalence]) -> Bool {
  every course: CourseId {
    @accepts(course) == (before.accepts(course) or is_named_alone(course, added))
      and (every code: Text {
        @codes_for(course).has(code)
          == (before.codes_for(course).has(code)
            or added.has(Equivalence { course, counts_as: code }))
      })
      and every set: Equivalence {
        @sets_with(course).has(set)
          == (before.sets_with(course).has(set) or adds_set(added, set, course))
      }
  }
}

spec fn is_named_alone(course: CourseId, list: [Equivalence]) -> Bool {
  any equivalence in list { equivalence.course == course and not equivalence.is_set() }
}

spec fn adds_set(list: [Equivalence], set: Equivalence, course: CourseId) -> Bool {
  list.has(set) and set.is_set() and set.names(course)
}

pub spec fn Equivalences.agrees_on(self, course: CourseId, other: Equivalences) -> Bool {
  @accepts(course) == other.accepts(course)
    and @codes_for(course) == other.codes_for(course)
    and @sets_with(course) == other.sets_with(course)
}

pub spec fn Equivalences.includes(self, other: Equivalences) -> Bool {
  every course: CourseId {
    (if other.accepts(course) { @accepts(course) })
      and (every code in other.codes_for(course) { @codes_for(course).has(code) })
      and every set in other.sets_with(course) { @sets_with(course).has(set) }
  }
}
