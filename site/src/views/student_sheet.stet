// One student's audit: what became of each course, and which requirements are still open.
import widgets/dialog
import ../rules/credits { Credits, Outcome, Split }
import ../state
import ./checklist { Checklist }
import ./dialog_head { DialogHead }
import ./split_bar { SplitBar }
import ./transcript { Transcript }
import ./words { amount }

// This is an id and not a position, since another tab may open other files.
var shown_id: Text? = none

pub fn show_student(id: Str) { @shown_id = id }

pub view StudentLink(id: Str, name: Str, ...button) {
  <button type="button" class="link" on.click={show_student(id)} ...>"{name}"</button>
}

pub view StudentSheet() {
  position = state.records.students.find_where(student => @shown_id == student.id) else return
  student = state.records.students[position]
  total = state.trial.cohort.audits[position].total

  <dialog.Sheet side={:right} class="student" aria-label={student.name} on.close={@shown_id = none}>
    <DialogHead
      title={student.name}
      detail={([student.id, student.major] + student.colleges()).join(" · ")}
      on.close={@shown_id = none}
    />
    <Totals total={total} room={state.on_file.cases[position].degree.elective_room}/>
    <div class="halves">
      <Checklist student={position}/>
      <Transcript student={position}/>
    </div>
  </dialog.Sheet>
}

view Totals(total: Split, room: Credits) {
  <SplitBar split={total}/>
  <dl class="totals">
    <div><dt>"Earned"</dt><dd>{amount(total.earned())}</dd></div>
    for outcome in Outcome.all {
      <div class="is-{outcome.name}">
        <dt>{outcome.label}</dt>
        <dd>
          {amount(total.part(outcome))}
          if outcome == :elective { <small>" of {amount(room)} allowed"</small> }
        </dd>
      </div>
    }
  </dl>
}
