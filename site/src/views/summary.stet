import ../state
import ./words { amount, credit_count, percent }

pub view Summary() {
  live students = state.records.students.count(student => state.in_focus.shows_student(student))

  totals = state.totals

  <section class="summary" aria-label="Summary" aria-live="polite">
    if @students == 0 {
      <p class="headline">"Nobody brought any credits like these."</p>
    } else {
      <p class="headline">
        "{@students.with_noun("student", "students")} brought {credit_count(totals.earned())}. "
        if totals.lost() == 0 {
          "Nothing is lost."
        } else {
          <em>"{amount(totals.lost())} won't count toward a degree."</em>
        }
      </p>
      <p class="detail muted">
        "That's {percent(totals.lost(), totals.earned())} lost, or {credit_count(totals.lost().div(@students, :half_up))} a student: "
        "{amount(totals.refused)} refused, and {amount(totals.surplus)} accepted with nowhere to go. "
        if not state.plan.tried.is_empty() {
          <span class="badge success">
            "With {state.plan.tried.size.with_noun("equivalence", "equivalences")} on trial"
          </span>
        }
      </p>
    }
  </section>
}
