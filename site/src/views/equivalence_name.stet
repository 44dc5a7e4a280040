import ../rules/equivalences { Equivalence }
import ../rules/records { CourseId }
import ../state
import ./words { any_of }

// Names an equivalence in a few words, as for a button's label. Two may share a name, so it's no
// use as a key.
pub fn short_name(equivalence: Equivalence) -> Text {
  "{equivalence.course.college} {equivalence.course.code} as {equivalence.counts_as else "an elective"}"
}

pub fn course_title(course: CourseId) -> Text { state.college.courses.get(course)?.title else "" }

pub fn target_name(counts_as: Text?) -> Text {
  code = counts_as else return "Elective credit"
  "{code} {state.college.catalog.get(code)?.title else ""}"
}

// What a course counts as, with the trials included.
pub fn counted_as(course: CourseId) -> Text {
  equivalences = state.trial.cohort.equivalences
  if not equivalences.accepts(course) { return "Not accepted" }
  codes = equivalences.codes_for(course)
  if codes.is_empty() { target_name(none) } else { any_of(codes.map(code => target_name(code))) }
}

pub view EquivalenceName(equivalence: Equivalence) {
  <span class="lines">
    <small>"{equivalence.course.college} · {equivalence.course.code} "</small>
    <strong>"{course_title(equivalence.course)} "</strong>
    <span>"→ {target_name(equivalence.counts_as)}"</span>
  </span>
}
