import unicode
import ../rules/equivalences { Equivalence, distinct_sets }
import ../rules/labels
import ../rules/records { CourseId }
import ../state
import ./words { all_of, any_of, distinct }

live short_names = names_for(
  Set.of(state.suggestions + state.plan.tried + state.held_back.map(it => it.equivalence))
)

// Names a gap or a trial in a few words, as for a button's label. No two share a name, but a name
// may change as others come and go, so it's no use as a key.
pub fn short_name(equivalence: Equivalence) -> Text { @short_names[equivalence] }

// Names that would be spoken alike say where the college ends, and if need be get a number too.
fn names_for(equivalences: Set<Equivalence>) -> Map<Equivalence, Text> {
  var sharers = Map<Text, List<Equivalence>>()
  for it in equivalences {
    sharers.get_or_insert(unicode.name_key(phrase(it, " ")), []).push(it)
  }

  var names = Map<Equivalence, Text>(), taken = Set.of(sharers.keys())
  for _, alike in sharers {
    if alike is [only] {
      names[only] = phrase(only, " ")
      continue
    }

    for it in alike {
      name = labels.unused(phrase(it, ", course "), label => taken.has(unicode.name_key(label)))
      _ = taken.add(unicode.name_key(name))
      names[it] = name
    }
  }

  names
}

fn phrase(equivalence: Equivalence, before_code: Str) -> Text {
  ours = equivalence.counts_as else "an elective"
  "{equivalence.course.college}{before_code}{their_codes(equivalence)} as {ours}"
}

pub fn their_codes(equivalence: Equivalence) -> Text { equivalence.codes().join(" + ") }

pub fn course_title(course: CourseId) -> Text { state.records.courses.get(course)?.title else "" }

pub fn their_titles(equivalence: Equivalence) -> Text {
  equivalence.courses().map(course_title).join(" + ")
}

pub fn target_name(counts_as: Text?) -> Text {
  code = counts_as else return "Elective credit"
  "{code} {state.records.catalog.get(code)?.title else ""}"
}

// What a course counts as, alone and in each of its sets, with the trials included.
pub fn counted_as(course: CourseId) -> Text {
  equivalences = state.trial.cohort.equivalences
  if not equivalences.names(course) { return "Not accepted" }
  var targets = List<Text>()
  if equivalences.accepts(course) { targets += target_names(equivalences.codes_for(course)) }
  lines = equivalences.sets_with(course)
  for set in distinct_sets(lines) {
    others = all_of(set.codes().filter(code => code != course.code))
    codes = lines.filter(it => it.has_courses_of(set)).filter_map(it => it.counts_as)
    targets += target_names(distinct(codes)).map(name => "{name} (with {others})")
  }

  any_of(targets)
}

fn target_names(codes: [Text]) -> List<Text> {
  if codes.is_empty() { [target_name(none)] } else { codes.map(code => target_name(code)) }
}

pub view EquivalenceName(equivalence: Equivalence) {
  <span class="lines">
    <small>"{equivalence.course.college} · {their_codes(equivalence)} "</small>
    <strong>"{their_titles(equivalence)} "</strong>
    <span>"→ {target_name(equivalence.counts_as)}"</span>
  </span>
}
