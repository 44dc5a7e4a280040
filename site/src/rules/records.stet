// What a registrar has on file: transcripts, a catalog, degrees and equivalences.
import json { Json }
import ./credits { Credits }
import ./equivalences { Equivalences }

// A course at a sending college. Two colleges may use the same code for different courses.
pub data CourseId { college: Text, code: Text }
pub CourseId is Json

pub data Course { id: CourseId, title: Text, subject: Text }

// A course transfers with a C or better, or with a pass.
pub table Grade | label: Str | transfers: Bool {
  a_plus        | "A+"       | true
  a             | "A"        | true
  a_minus       | "A-"       | true
  b_plus        | "B+"       | true
  b             | "B"        | true
  b_minus       | "B-"       | true
  c_plus        | "C+"       | true
  c             | "C"        | true
  pass          | "P"        | true
  c_minus       | "C-"       | false
  d_plus        | "D+"       | false
  d             | "D"        | false
  d_minus       | "D-"       | false
}

claim every grade: Grade { grade.transfers == not grade.is_below_c() }

pub spec fn Grade.is_below_c(self) -> Bool { self is :c_minus | :d_plus | :d | :d_minus }

pub type Amount = Credits where it >= 0, "can't be negative"

// One line of a transcript.
pub data Attempt { course: Course, credits: Amount, grade: Grade }

pub data Student { id: Text, name: Text, major: Text, transcript: List<Attempt> }

// The colleges on the transcript, in the order that they first appear.
pub fn Student.colleges(self) -> List<Text> {
  Map.of(@transcript, attempt => (attempt.course.id.college, true)).keys()
}

// A course in our own catalog.
pub data OwnCourse { code: Text, title: Text, subject: Text }

// One requirement, which any one of `courses` meets. "Two humanities courses" is two of these.
pub data Place { name: Text, courses: List<Text> }

pub data Degree { places: List<Place>, elective_room: Amount }

// The catalog and the degrees are keyed by code and by major. `courses` has every course that's on
// a transcript.
pub data Records {
  catalog: Map<Text, OwnCourse>,
  degrees: Map<Text, Degree>,
  courses: Map<CourseId, Course>,
  students: List<Student>,
  equivalences: Equivalences,
}
