// Points out the names in sound files that match nothing.
import ../rules/records { Records }
import ../rules/unmatched

const max_of_a_kind = 5

pub fn warnings_for(records: Records) -> List<Text> {
  majors = unmatched.unused_majors(records).map(major => "No student has the major “{major}”.")
  colleges = unmatched.unknown_colleges(records)
    .map(college => "The college “{college}” has no equivalence at all.")
  courses = unmatched.near_misses(records).map(
    it => "At {it.course.college}, “{it.course.code}” has no equivalence, though “{it.like.code}” has."
  )

  first_few(majors, "major", "that no student has")
    + first_few(colleges, "college", "with no equivalence")
    + first_few(courses, "course", "with a code like one on file")
}

fn first_few(take warnings: List<Text>, noun: Str, detail: Str) -> List<Text> {
  rest = warnings.size - max_of_a_kind
  if rest > 0 {
    warnings.truncate(max_of_a_kind)
    warnings.push("And {rest.with_noun("more {noun}", "more {noun}s")} {detail}.")
  }

  warnings
}

pub view Warnings(warnings: [Text]) {
  if warnings.is_empty() { return }

  <div class="alert warning unmatched">
    <p>"These names match nothing. The files can be used, but a mistyped name may cost credit."</p>
    <ul>
      for at, warning in warnings key at { <li>{warning}</li> }
    </ul>
  </div>
}
