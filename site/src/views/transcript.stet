// A student's transcript, with what became of each course and why.
import fields
import extra/data_table { Query, column }
import ../rules/awards { Award }
import ../rules/case { Case, Refusal }
import ../rules/credits { Credits, Outcome, Split }
import ../rules/equivalences { Equivalence, Equivalences }
import ../rules/reasons { fewest_missing, winner_over }
import ../state
import ./equivalence_name { their_codes }
import ./words { all_of, amount, any_of, distinct }

data Line {
  at: Int,
  title: Text,
  code: Text,
  grade: Text,
  credits: Credits,
  split: Split,
  reason: Text,
}

Line is fields.Fields

fn lines_of(student: Size) -> List<Line> {
  transcript = state.on_file.cases[student].transcript
  List.filled_by(transcript.size, at => Line {
    at,
    title: transcript[at].course.title,
    code: "{transcript[at].course.id.college} {transcript[at].course.id.code}",
    grade: transcript[at].grade.label,
    credits: transcript[at].credits,
    split: state.trial.cohort.audits[student].splits[at],
    reason: reason_for(student, at),
  })
}

fn reason_for(student: Size, at: Size) -> Text {
  cohort = state.trial.cohort
  (case, audit) = (cohort.cases[student], cohort.audits[student])
  course = case.transcript[at].course.id
  sets = cohort.equivalences.sets_with(course)
  if case.refusal(at, cohort.equivalences) is some(refusal) { return wording(refusal, case, sets) }
  if audit.fit.first_where(pairing => pairing.award.lines.has(at)) is some(used) {
    return case.degree.places[used.place].name
  }

  if winner_over(case, at, audit, cohort.equivalences) is some(winner) {
    return "Duplicate of {name_of(winner, case, cohort.equivalences)}"
  }

  if audit.splits[at].surplus > 0 { return "No elective room left" }
  as_ours = sets.filter(set => set.counts_as is not none)
  codes = cohort.equivalences.codes_for(course)
    + as_ours.filter(set => case.completes(set)).filter_map(set => set.counts_as)
  if not codes.is_empty() { return "Not needed as {any_of(distinct(codes))}" }
  missing = fewest_missing(case, as_ours) else return "Not on file as one of ours"
  "Not one of ours without {all_of(missing)}"
}

// A set's courses are in the order that the equivalences have them, as elsewhere on the page.
fn name_of(winner: Award, case: Case, equivalences: Equivalences) -> Text {
  course = case.transcript[winner.lines[0]].course.id
  partners = winner.lines[1..].map(line => case.transcript[line].course.id.code)
  taken = Equivalence { course, partners, counts_as: winner.counts_as }
  named = equivalences.sets_with(course).first_where(set => set.has_courses_of(taken)) else taken
  "{course.college} {their_codes(named)}"
}

fn wording(refusal: Refusal, case: Case, sets: [Equivalence]) -> Text {
  match refusal {
    :low_grade => "Grade below C"
    :retaken => "Taken more than once"
    :no_equivalence => "No equivalence on file"
    :incomplete => "Needs {all_of(fewest_missing(case, sets) else panic("it's in a set"))} too"
  }
}

pub view Transcript(student: Size) {
  live columns = [
    column("title", "Course", sortable: false, cell_class: "wrap"),
    column("grade", "Grade", sortable: false),
    column("credits", "Credits", sortable: false),
    column("reason", "Outcome", sortable: false, cell_class: "wrap"),
  ]
  live lines = lines_of(student)
  live one_page = Query { page_size: max(@lines.size, 1) }
  live table = data_table.table(@lines, line => "{line.at}", @columns, @one_page)

  <section class="transcript">
    <h3>"Transcript"</h3>
    <data_table.Table
      table={@table}
      label="Transcript"
      cards={false}
      empty="No course earned any credit."
    >
      view cell(line, field) {
        match field {
          "title" => <span class="lines">
            <strong>"{line.title} "</strong><small>{line.code}</small>
          </span>
          "credits" => "{amount(line.credits)}"
          "reason" => <Fate line={line}/>
          else => "{@table.cell_text(line, field)}"
        }
      }
    </data_table.Table>
  </section>
}

// A course that straddles the end of the elective room has two outcomes, so each gives its amount.
view Fate(line: Line) {
  outcomes = Outcome.all.filter(outcome => line.split.part(outcome) > 0)

  <span class="lines">
    <span>
      for outcome in outcomes {
        <b class="outcome-name is-{outcome.name}">
          if outcomes.size > 1 { "{amount(line.split.part(outcome))} " }
          "{outcome.label} "
        </b>
      }
    </span>
    <small>{line.reason}</small>
  </span>
}
