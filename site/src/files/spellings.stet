// Writes each name one way, so that the rules can compare names exactly. Capitals and spaces don't
// make another name, and nor does how an accent was typed.
import unicode
import ../rules/records { CourseId }

// What a name is the name of. Names of different kinds never affect each other.
pub type Kind =
  | college
  | major
  | subject
  | our_code
  | code_at(college: Text)
  | title_of(course: CourseId)
  | requirement_of(major: Text)
  | name_of(student: Text)

pub type Spellings { first: Map<(Kind, Text), Text> = Map() }

pub fn Spellings.new() -> Spellings { Spellings {} }

// Returns the name as it was first written.
pub fn Spellings.settle(edit self, kind: Kind, name: Str) -> Text {
  key = unicode.words(unicode.name_key(name)).join("")
  @first.get_or_insert((kind, key), name)
}
