// Each outside course in focus, with what it counts as here.
import fields
import json
import extra/data_table { DataTable, Query, column }
import ../rules/credits { Credits, Split }
import ../rules/records { CourseId }
import ../rules/roster { Uptake, uptakes }
import ../state
import ./equivalence_name { counted_as }
import ./proposal
import ./split_bar { RowBar }
import ./words { amount }

data CourseRow {
  title: Text,
  college: Text,
  code: Text,
  counts_as: Text,
  is_tried: Bool,
  students: Int,
  lost: Credits,
  split: Split,
}

CourseRow is fields.Fields

fn row_for(uptake: Uptake) -> CourseRow {
  id = uptake.course.id
  CourseRow {
    title: uptake.course.title,
    college: id.college,
    code: id.code,
    counts_as: counted_as(id),
    is_tried: state.plan.tried.any(it => it.names(id)),
    students: uptake.students.size,
    lost: uptake.split.lost(),
    split: uptake.split,
  }
}

fn open(row: CourseRow) {
  proposal.open(course: CourseId { college: row.college, code: row.code })
}

// A name may have any character in it, so no separator would keep these two apart.
fn key_of(college: Str, code: Str) -> Text { json.encode(CourseId { college, code }) }

test "different courses have different keys, whatever is in their names" {
  mark = each("", " ", "\n", ",", "\"")
  expect key_of("Elm{mark}A", "B") != key_of("Elm", "A{mark}B")
}

pub view EquivalenceTable() {
  var query = Query { page_size: 10 }
  live rows = uptakes(state.records.students, state.trial.cohort, state.in_focus).map(row_for)
  live columns = [
    column("title", "Their course", also_shows: ["code"]),
    column("college", "From"),
    column("counts_as", "Counts as", cell_class: "wrap"),
    column("students", "Students"),
    column("lost", "Lost"),
    column("bar", "Where it went", has_data: false),
  ]
  live table = data_table.table(
    @rows,
    row => key_of(row.college, row.code),
    @columns,
    @query,
    default_sort: "-lost",
    on.query: @query = value,
  )

  <p class="hint">
    "These are the courses that the students above took. Click one to try it as something else."
  </p>
  <DataTable table={@table} label="Equivalences" empty="There are no courses to show.">
    view cell(row, field) {
      match field {
        "title" => <span>
          <button class="link row-link" on.click={open(row)}>{row.title}</button>
          <small class="muted">" {row.code}"</small>
        </span>
        "counts_as" => <span>
          "{row.counts_as} "
          if row.is_tried { <span class="badge success">"On trial"</span> }
        </span>
        "lost" => "{amount(row.lost)}"
        "bar" => <RowBar split={row.split} on.open={open(row)}/>
        else => "{@table.cell_text(row, field)}"
      }
    }
  </DataTable>
}
