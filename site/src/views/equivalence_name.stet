import ../rules/equivalences { Equivalence }
import ../rules/records { CourseId }
import ../state

// Names an equivalence in a few words, as for a button's label.
pub fn short_name(equivalence: Equivalence) -> Text {
  "{equivalence.course.college} {equivalence.course.code} as {equivalence.counts_as else "an elective"}"
}

pub fn course_title(course: CourseId) -> Text { state.college.courses.get(course)?.title else "" }

pub fn target_name(counts_as: Text?) -> Text {
  code = counts_as else return "Elective credit"
  "{code} {state.college.catalog.get(code)?.title else ""}"
}

pub view EquivalenceName(equivalence: Equivalence) {
  <span class="lines">
    <small>"{equivalence.course.college} · {equivalence.course.code} "</small>
    <strong>"{course_title(equivalence.course)} "</strong>
    <span>"→ {target_name(equivalence.counts_as)}"</span>
  </span>
}
