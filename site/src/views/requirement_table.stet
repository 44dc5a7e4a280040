// Each degree's requirements, with how many of its students arrive having met them.
import fields
import extra/data_table { DataTable, Query, column }
import ../rules/roster { Progress, progress }
import ../state
import ./words { any_of, credit_count }

// `share` is the percentage of the students who meet it.
data RequirementRow {
  key: Text,
  name: Text,
  major: Text,
  courses: Text,
  met: Int,
  students: Int,
  share: F64,
}

RequirementRow is fields.Fields

fn rows_for(of: Progress) -> List<RequirementRow> {
  var rows = List<RequirementRow>()
  for at, place in of.degree.places {
    rows.push(row_for(of, at, place.name, any_of(place.courses), of.met[at]))
  }

  if of.degree.elective_room > 0 {
    room = "Any accepted courses, up to {credit_count(of.degree.elective_room)}"
    rows.push(row_for(of, rows.size, "Free electives", room, of.with_no_room))
  }

  rows
}

fn row_for(of: Progress, at: Size, name: Str, courses: Str, met: Int) -> RequirementRow {
  share = 100.0 * F64(met) / F64(max(of.students, 1))
  RequirementRow {
    key: "{at} {of.major}",
    name,
    major: of.major,
    courses,
    met,
    students: of.students,
    share,
  }
}

pub view RequirementTable() {
  var query = Query { page_size: 10 }
  live rows = progress(state.records, state.trial.cohort, state.in_focus).flat_map(rows_for)
  live columns = [
    column("name", "Requirement"),
    column("major", "Major"),
    column("courses", "Met by", sortable: false, cell_class: "wrap"),
    column("share", "Students who meet it", searchable: false),
  ]
  live table = data_table.table(@rows, row => row.key, @columns, @query, on.query: @query = value)

  <p class="hint">
    "This is what each degree asks for, and how many of the students above arrive with it."
  </p>
  <DataTable table={@table} label="Requirements" empty="There are no requirements to show.">
    view cell(row, field) {
      if field == "share" {
        <span class="reach">
          "{row.met} of {row.students}"
          <span class="track"><span style.width="{row.share}%"></span></span>
        </span>
      } else {
        "{@table.cell_text(row, field)}"
      }
    }
  </DataTable>
}
