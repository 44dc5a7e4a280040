// The part of the records that's being looked at, and the totals for it.
import ./audit { Audit }
import ./credits { Split }
import ./records { Course, Student }

pub table Facet | label: Str | heading: Str {
  college       | "College"  | "Sending college"
  major         | "Major"    | "Major"
  subject       | "Subject"  | "Subject"
}

fn Facet.name_of(self, student: Student, course: Course) -> Str {
  match self {
    :college => course.id.college
    :major => student.major
    :subject => course.subject
  }
}

// At most one name is chosen for each facet.
pub data Focus { chosen: Map<Facet, Text> = Map() }

pub fn Focus.toggle(edit self, facet: Facet, name: Str) {
  if @is_on(facet, name) { self = @without(facet) } else { @chosen[facet] = name }
}

pub fn Focus.is_on(self, facet: Facet, name: Str) -> Bool { @chosen.get(facet) == name }

pub fn Focus.without(self, facet: Facet) -> Focus {
  var chosen = copy @chosen
  chosen.retain((other, _) => other != facet)
  Focus { chosen }
}

pub fn Focus.allows(self, facet: Facet, name: Str) -> Bool {
  not @chosen.has(facet) or @is_on(facet, name)
}

pub fn Focus.shows(self, student: Student, course: Course) -> Bool {
  @chosen.all((facet, name) => facet.name_of(student, course) == name)
}

pub fn Focus.shows_course(self, course: Course) -> Bool {
  @allows(:college, course.id.college) and @allows(:subject, course.subject)
}

pub fn Focus.shows_student(self, student: Student) -> Bool {
  student.transcript.any(attempt => @shows(student, attempt.course))
}

pub data Group { key name: Text, split: Split }

// Adds up the credits in focus under each of a facet's names, in alphabetical order. A name with
// none is listed too, so that a list of them holds still as the focus moves.
pub fn Focus.groups(self, facet: Facet, students: [Student], audits: [Audit]) -> List<Group> {
  var splits = Map<Text, Split>()
  for position, student in students {
    for at, attempt in student.transcript {
      edit split = splits.get_or_insert(facet.name_of(student, attempt.course), Split {})
      if @shows(student, attempt.course) { split.add(audits[position].splits[at]) }
    }
  }

  splits.map((name, split) => Group { name, split }).sorted_by(group => group.name[..])
}

pub fn total(groups: [Group]) -> Split {
  var sum = Split {}
  for group in groups { sum.add(group.split) }
  sum
}
