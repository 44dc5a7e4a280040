// A college's files come from different offices, which don't all write a name the same way.
import random { Rng }
import unicode
import ../plain_college { College }
import ../rules/cohort { Cohort }
import ../rules/credits { Split }
import ../rules/focus { Facet, Focus }
import ../rules/gaps
import ../small_college { small_sheets }
import ./reading { read }
import ./sheets { Sheet, Sheets }

// Every other column holds words.
const exact_columns: List<Text> = ["student", "credits", "grade", "needs"]

fn respelled(name: Str, edit rng: Rng) -> Text {
  match rng.below(8) {
    0 => unicode.upper(name)
    1 => unicode.lower(name)
    2 => name.replace(" ", "")
    3 => name.replace(" ", "  ")
    4 => name.replace(" ", "\u{a0}")
    5 => unicode.nfd(name)
    else => name
  }
}

fn with_cells_changed(files: Sheets, change: fn(Str) -> Text) -> Sheets {
  var changed = copy files
  for sheet in Sheet.all {
    var text = Text(sheet.header)
    for row in files.rows(sheet) {
      cells = sheet.columns().map(column => {
        if exact_columns.has(column) { row.cell(column) } else { change(row.cell(column)) }
      })

      text.add("\n{cells.join(",")}")
    }

    changed.text_of(sheet) = text
  }

  changed
}

// All that the page works out from the files, without the names.
data Figures { audits: List<(Int, List<Split>)>, lost: List<List<Int>>, gaps: List<(Int, Int)> }

fn figures(files: Sheets) -> Figures {
  records = read(files)
  cohort = Cohort(records)
  Figures {
    audits: cohort.audits.map(audit => (Int(audit.fit.size), audit.splits)),
    lost: Facet.all.map(facet => {
      groups = Focus {}.groups(facet, records.students, cohort.audits)
      groups.map(group => group.split.lost().units).sorted()
    }),
    gaps: gaps.measure(gaps.lookalikes(records), cohort)
      .map(gap => (gap.spared(), gap.recovered().units)),
  }
}

test "no figure depends on the capitals or spaces in any name, or on how an accent was typed" (
  seed: Int,
) {
  var rng = random.new(seed)
  for plain in [small_sheets, College(edit rng).sheets()] {
    files = with_cells_changed(plain, name => name.replace("Elm", "Élm Hill"))
    expect figures(with_cells_changed(files, name => respelled(name, edit rng))) == figures(files)
  }
}
