// The students in focus, with those who lose the most first.
import fields
import extra/data_table { DataTable, Query, column }
import ../rules/credits { Credits, Split }
import ../rules/roster { Standing, standings }
import ../state
import ./split_bar { RowBar }
import ./student_sheet { StudentLink, show_student }
import ./words { amount }

data StudentRow {
  id: Text,
  name: Text,
  college: Text,
  major: Text,
  met: Int,
  places: Int,
  earned: Credits,
  lost: Credits,
  split: Split,
}

StudentRow is fields.Fields

fn row_for(standing: Standing) -> StudentRow {
  Standing { student, split, met, places } = standing
  StudentRow {
    id: student.id,
    name: student.name,
    college: student.colleges().join(", "),
    major: student.major,
    met,
    places,
    earned: split.earned(),
    lost: split.lost(),
    split,
  }
}

pub view StudentTable() {
  var query = Query { page_size: 10 }
  live rows = standings(state.records.students, state.trial.cohort, state.in_focus).map(row_for)
  live columns = [
    column("name", "Student", also_shows: ["id"]),
    column("college", "From", cell_class: "wide-only"),
    column("major", "Major"),
    column("met", "Requirements met"),
    column("earned", "Earned", cell_class: "wide-only"),
    column("lost", "Lost"),
    column("bar", "Where it went", has_data: false),
  ]
  live table = data_table.table(
    @rows,
    row => row.id,
    @columns,
    @query,
    default_sort: "-lost",
    on.query: @query = value,
  )

  <p class="hint">
    "Click a student to see their transcript. The credits here are just those in the flow above."
  </p>
  <DataTable table={@table} label="Students" empty="There are no students to show.">
    view cell(row, field) {
      match field {
        "name" => <span>
          <StudentLink id={row.id} name={row.name} class="row-link"/>
          <small class="muted">" {row.id}"</small>
        </span>
        "met" => "{row.met} of {row.places}"
        "earned" => "{amount(row.earned)}"
        "lost" => "{amount(row.lost)}"
        "bar" => <RowBar split={row.split} on.open={show_student(row.id)}/>
        else => "{@table.cell_text(row, field)}"
      }
    }
  </DataTable>
}
