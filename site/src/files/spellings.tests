// A college's files come from different offices, which don't all write a name the same way.
import random { Rng }
import unicode
import ../builders { file_of }
import ../plain_college { College }
import ../rules/cohort { Cohort }
import ../rules/credits { Split }
import ../rules/focus { Facet, Focus }
import ../rules/gaps
import ../small_college { small_sheets }
import ./reading { read }
import ./sheets { Sheet, Sheets }

// Every other column holds words.
const exact_columns: List<Text> = ["student", "credits", "grade", "needs"]

// Titles are compared word by word, so their words aren't run together.
fn respelled(column: Str, name: Str, edit rng: Rng) -> Text {
  match rng.below(8) {
    0 => unicode.upper(name)
    1 => unicode.lower(name)
    2 if column != "title" => name.replace(" ", "")
    3 => name.replace(" ", "  ")
    4 => name.replace(" ", "\u{a0}")
    5 => unicode.nfd(name)
    else => name
  }
}

fn with_cells_changed(files: Sheets, change: fn(Str, Str) -> Text) -> Sheets {
  var changed = copy files
  for sheet in Sheet.all {
    var lines = List<Text>()
    for row in files.rows(sheet) {
      cells = sheet.columns().map(column => {
        if exact_columns.has(column) { row.cell(column) } else { change(column, row.cell(column)) }
      })

      lines.push(cells.join(","))
    }

    changed.text_of(sheet) = file_of(sheet, lines)
  }

  changed
}

// All that the page works out from the files, without the names.
data Figures { audits: List<(Int, List<Split>)>, lost: List<List<Int>>, gaps: List<(Int, Int)> }

fn figures(files: Sheets) -> Figures {
  records = read(files)
  cohort = Cohort(records)
  Figures {
    audits: cohort.audits.map(audit => (Int(audit.fit.size), audit.splits)),
    lost: Facet.all.map(facet => {
      groups = Focus {}.groups(facet, records.students, cohort.audits)
      groups.map(group => group.split.lost().units).sorted()
    }),
    gaps: gaps.measure(gaps.lookalikes(records), cohort)
      .map(gap => (gap.spared(), gap.recovered().units)),
  }
}

test "no figure depends on the capitals or spaces in any name, or on how an accent was typed" (
  seed: Int,
) {
  var rng = random.new(seed)
  for plain in [small_sheets, College(edit rng).sheets()] {
    files = with_cells_changed(
      plain,
      (_, name) => name.replace("Elm", "Élm Hill").replace("Stat", "Stát"),
    )
    mixed = with_cells_changed(files, (column, name) => respelled(column, name, edit rng))
    expect figures(mixed) == figures(files)
  }
}

test "their courses are spelled as in the transcripts, and ours as in the catalog" {
  equivalences = unicode.lower(small_sheets.equivalences)
  expect read(Sheets { ..small_sheets, equivalences }) == read(small_sheets)
}

test "each college keeps its own spelling of a code, and each student their own id" {
  transcripts = small_sheets.transcripts
    .replace("Oak,MTH 1", "Oak,Mth1")
    .replace("1,Ada", "t,Ada")
    .replace("2,Ben", "T,Ben")
  records = read(Sheets { ..small_sheets, transcripts })
  expect records.students.map(it => (it.id, it.transcript[1].course.id.code))
    == [("t", "MTH 2"), ("T", "ENG 1"), ("3", "Mth1")]
}

test "a course that's taken again under another spelling is accepted once" {
  again = "\n3,Cy,Engineering,OAK,mth9,CALCULUS I,Mathematics,5,A"
  records = read(Sheets { ..small_sheets, transcripts: small_sheets.transcripts + again })
  expect Cohort(records).audits[2].total == Split { required: 8, refused: 10 }
}
