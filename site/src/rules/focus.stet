// The part of the records that's being looked at, and the totals for it.
import ./audit { Audit }
import ./credits { Credits, Outcome, Split }
import ./records { Course, Student }

pub table Facet | label: Str | heading: Str {
  college       | "College"  | "Sending college"
  major         | "Major"    | "Major"
  subject       | "Subject"  | "Subject"
}

fn Facet.name_of(self, student: Student, course: Course) -> Str {
  match self {
    :college => course.id.college
    :major => student.major
    :subject => course.subject
  }
}

// At most one name is chosen for each facet.
pub data Focus { chosen: Map<Facet, Text> = Map() }

pub fn Focus.toggle(edit self, facet: Facet, name: Str) {
  if @is_on(facet, name) { self = @without(facet) } else { @chosen[facet] = name }
}

pub fn Focus.is_on(self, facet: Facet, name: Str) -> Bool { @chosen.get(facet) == name }

pub fn Focus.without(self, facet: Facet) -> Focus {
  var chosen = copy @chosen
  chosen.retain((other, _) => other != facet)
  Focus { chosen }
}

pub fn Focus.allows(self, facet: Facet, name: Str) -> Bool {
  not @chosen.has(facet) or @is_on(facet, name)
}

pub fn Focus.shows(self, student: Student, course: Course) -> Bool {
  // The ranking asks about the course and the major apart, and comes to the same answer.
  claim result == (@shows_course(course) and @allows(:major, student.major))

  @chosen.all((facet, name) => facet.name_of(student, course) == name)
}

pub fn Focus.shows_course(self, course: Course) -> Bool {
  @allows(:college, course.id.college) and @allows(:subject, course.subject)
}

pub fn Focus.shows_student(self, student: Student) -> Bool {
  student.transcript.any(attempt => @shows(student, attempt.course))
}

pub data Group { key name: Text, split: Split }

// Adds up the credits in focus under each of a facet's names, in alphabetical order. A name with
// none is listed too, so that a list of them holds still as the focus moves.
pub fn Focus.groups(self, facet: Facet, students: [Student], audits: [Audit]) -> List<Group> {
  require are_audits_of(students, audits)

  // However it's grouped, each credit in focus is counted once, under its own outcome.
  claim every outcome: Outcome {
    result.sum(group => group.split.part(outcome))
      == @credit_of(students.size, students, audits, outcome)
  }

  var splits = Map<Text, Split>()
  for position, student in students {
    invariant every outcome: Outcome {
      splits.values().sum(it => it.part(outcome)) == @credit_of(position, students, audits, outcome)
    }

    for at, attempt in student.transcript {
      invariant every outcome: Outcome {
        splits.values().sum(it => it.part(outcome))
          == @credit_of(position, students, audits, outcome)
            + @credit_on(at, student, audits[position], outcome)
      }

      edit split = splits.get_or_insert(facet.name_of(student, attempt.course), Split {})
      if @shows(student, attempt.course) { split.add(audits[position].splits[at]) }
    }
  }

  splits.map((name, split) => Group { name, split }).sorted_by(group => group.name[..])
}

pub fn are_audits_of(students: [Student], audits: [Audit]) -> Bool {
  audits.map(it => it.splits.size) == students.map(it => it.transcript.size)
}

// The credit in focus that has this outcome, among the first `count` students.
pub spec fn Focus.credit_of(
  self,
  count: Size,
  students: [Student],
  audits: [Audit],
  outcome: Outcome,
) -> Credits {
  require count <= students.size and are_audits_of(students, audits)

  range_list(0, count)
    .sum(at => @credit_on(students[at].transcript.size, students[at], audits[at], outcome))
}

// The same, on the first `count` lines of one transcript.
pub spec fn Focus.credit_on(
  self,
  count: Size,
  student: Student,
  audit: Audit,
  outcome: Outcome,
) -> Credits {
  require count <= student.transcript.size and count <= audit.splits.size

  range_list(0, count).sum(at => if @shows(student, student.transcript[at].course) {
    audit.splits[at].part(outcome)
  } else {
    0
  })
}

pub fn total(groups: [Group]) -> Split {
  claim every outcome: Outcome {
    result.part(outcome) == groups.sum(group => group.split.part(outcome))
  }

  var sum = Split {}
  for group in groups { sum.add(group.split) }
  sum
}
