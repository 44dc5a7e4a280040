// Finds names that match nothing, and so may be mistyped. Sound records have such names too, so
// they're only pointed out. Each list is in the order of its file.
import unicode
import ./records { Attempt, CourseId, Records, Student }

pub fn unused_majors(records: Records) -> List<Text> {
  claim every major: Text {
    result.has(major)
      == (records.degrees.has(major)
        and every student in records.students { student.major != major })
  }

  declared = Set.of(records.students.map(student => student.major))
  records.degrees.keys().filter(major => not declared.has(major))
}

// The colleges where someone earned credit, and that have no equivalence at all.
pub fn unknown_colleges(records: Records) -> List<Text> {
  claim every college: Text {
    result.has(college)
      == ((any student in records.students { gave_credit(college, student.transcript) })
        and (any course in records.courses.keys() { course.college == college })
        and every course: CourseId {
          course.college != college or not records.equivalences.names(course)
        })
  }

  known = colleges_of(records.equivalences.courses())
  credited = credited_colleges(records.students)
  colleges_of(records.courses.keys()).keys().filter(it => credited.has(it) and not known.has(it))
}

fn colleges_of(courses: [CourseId]) -> Map<Text, Bool> {
  claim every college: Text {
    result.has(college) == any course in courses { course.college == college }
  }

  Map.of(courses, course => (course.college, true))
}

fn credited_colleges(students: [Student]) -> Set<Text> {
  claim every college: Text {
    result.has(college) == any student in students { gave_credit(college, student.transcript) }
  }

  var colleges = Set<Text>()
  for student in students {
    for attempt in student.transcript {
      if attempt.credits > 0 { _ = colleges.add(attempt.course.id.college) }
    }
  }

  colleges
}

spec fn gave_credit(college: Text, transcript: [Attempt]) -> Bool {
  any attempt in transcript { attempt.course.id.college == college and attempt.credits > 0 }
}

// `course` has no equivalence, but its college has one for `like`.
pub data NearMiss { course: CourseId, like: CourseId }

// Where several codes on file are like a course's, this gives the first.
pub fn near_misses(records: Records) -> List<NearMiss> {
  claim every miss in result { is_near_miss(miss.course, miss.like, records) }
  claim every course: CourseId {
    every like: CourseId {
      if is_near_miss(course, like, records) { result.any(miss => miss.course == course) }
    }
  }

  spellings = by_bare_code(records.equivalences.courses())
  var misses = List<NearMiss>()
  for course, _ in records.courses {
    invariant every done, _ in records.courses {
      _rest.has(done)
        or records.equivalences.names(done)
        or not spellings.has((done.college, bare(done.code)))
        or misses.any(miss => miss.course == done)
    }

    if records.equivalences.names(course) { continue }
    like = spellings.get((course.college, bare(course.code))) else continue
    misses.push(NearMiss { course, like })
  }

  misses
}

fn by_bare_code(courses: [CourseId]) -> Map<(Text, Text), CourseId> {
  claim every course in courses { result.has((course.college, bare(course.code))) }
  claim every key, course in result {
    courses.has(course) and key == (course.college, bare(course.code))
  }

  var found = Map<(Text, Text), CourseId>()
  for course in courses {
    _ = found.get_or_insert((course.college, bare(course.code)), course)
  }

  found
}

spec fn is_near_miss(course: CourseId, like: CourseId, records: Records) -> Bool {
  records.courses.has(course)
    and not records.equivalences.names(course)
    and records.equivalences.names(like)
    and like.college == course.college
    and bare(like.code) == bare(course.code)
}

// Just the letters and digits of a code, without capitals.
fn bare(code: Str) -> Text {
  var kept = ""
  for c in unicode.name_key(code).chars {
    if unicode.is_letter(c) or unicode.is_digit(c) { kept.push_char(c) }
  }

  kept
}
