import random
import ../builders { at_elm, equivalence }
import ../lab_college { lab_sheets_with }
import ../rules/cohort { Cohort }
import ../small_college { small_sheets }
import ./reading { read }

test "opening the written file gives what the trials did, whatever a college is called" {
  name = each("Elm", "=Elm", "Élm 'n' Ash")
  files = Sheets {
    ..small_sheets,
    transcripts: small_sheets.transcripts.replace("Elm", name),
    equivalences: small_sheets.equivalences.replace("Elm", name),
  }

  trial = Cohort(read(files))
    .trying([equivalence(name, "MTH 2", "STAT 200"), equivalence("Oak", "WLD 1", none)])
  equivalences = equivalences_with(trial.effects, files)
  expect not equivalences.contains("\n=")

  reopened = Cohort(read(Sheets { ..files, equivalences }))
  expect reopened.audits.map(it => it.total) == trial.cohort.audits.map(it => it.total)
}

// These mean something in a CSV file, or to a spreadsheet.
table Mark   | text: Str {
  comma      | ","
  semicolon  | ";"
  quote      | "\""
  apostrophe | "'"
  equals     | "="
  minus      | "-"
  space      | " "
  tab        | "\t"
  line_break | "\n"
  letter     | "é"
}

test "a name with any marks in it comes back from the written file as it was" (marks: List<Mark>) {
  cell = "\"{marks.map(mark => mark.text.replace("\"", "\"\"")).join("")}Elm\""
  files = Sheets {
    ..small_sheets,
    transcripts: small_sheets.transcripts.replace("Elm", cell),
    equivalences: small_sheets.equivalences.replace("Elm", cell),
  }

  records = read(files)
  name = records.students[0].colleges()[0]
  trial = Cohort(records).trying([equivalence(name, "MTH 2", "STAT 200")])
  reopened = read(Sheets { ..files, equivalences: equivalences_with(trial.effects, files) })
  by_hand = Sheets { ..files, equivalences: "{files.equivalences}\n{cell},MTH 2,STAT 200" }
  expect reopened == read(by_hand)
}

// `means` is the column of the download's that it stands for, if any.
table Extra   | heading: Str        | means: Str {
  approver    | "Approved by"       | ""
  unnamed     | ""                  | ""
  status      | "status"            | "status"
  loud_status | " STATUS"           | "status"
  spared      | "Repeats spared"    | "repeats spared"
  recovered   | "credits recovered" | "credits recovered"
}

// A cell comes back as it was, unless a spreadsheet would run it as a formula.
table Cell | text: Str         | written: Str {
  empty    | ""                | ""
  blank    | " "               | " "
  review   | "Under review"    | "Under review"
  padded   | " Proposed "      | " Proposed "
  quoted   | "Ng, \"Jo\"; Ito" | "Ng, \"Jo\"; Ito"
  lines    | "one\r\ntwo"      | "one\r\ntwo"
  zeros    | "007"             | "007"
  negative | "-3.00"           | "-3.00"
  year     | "'24 catalog"     | "'24 catalog"
  formula  | "=1+1"            | "'=1+1"
  guarded  | "'=1+1"           | "'=1+1"
}

const own_columns: List<Text> = ["status", "repeats spared", "credits recovered"]

table trial_cell(column: Str) -> Str {
  "college"           => "Elm"
  "course"            => "MTH 2"
  "counts as"         => "STAT 200"
  "status"            => "Proposed"
  "repeats spared"    => "2"
  "credits recovered" => "1.00"
  else                => ""
}

test "the download has every column and cell of the file, in order, however often it's reopened" (
  extras: List<Extra>,
  seed: Int,
) {
  var rng = random.new(seed), header = List<Text>(), meanings = List<Text>()
  for extra in extras {
    header.push(extra.heading)
    meanings.push(extra.means)
  }

  for name in ["college", "course", "counts as"] {
    at = rng.between(0, header.size)
    header.insert(at, name.upper_ascii())
    meanings.insert(at, name)
  }

  added = own_columns.filter(it => not meanings.has(it))
  columns = meanings + added
  proposed = List.filled_by(columns.size, at => {
    Text(if columns.find(columns[at]) == at { trial_cell(columns[at]) } else { "" })
  })

  // The one line on file is there three times, in a spelling that the page wouldn't use.
  var file = csv.Writer.for_programs(if rng.chance(0.5) { ',' } else { ';' })
  var expected: List<List<Text>> = [header + added, proposed]
  file.write_row(header)
  for _ in 0..3 {
    var line = List<Text>(), written = List<Text>()
    for meaning in meanings {
      cell = Cell.all[rng.below(Cell.all.size)]
      (text, kept): (Str, Str) = match meaning {
        "college" => (" ELM", " ELM")
        "course" => ("mth2", "mth2")
        "counts as" => ("elective", "elective")
        else => (cell.text, cell.written)
      }

      line.push(text)
      written.push(kept)
    }

    file.write_row(line)
    file.write_row(line.map(_ => ""))
    written += added.map(_ => "")
    edit status = written[columns.find("status") else panic("it's there")]
    if status.is_blank() { status = "On file" }
    expected.push(written)
  }

  files = Sheets { ..small_sheets, equivalences: file.take_text() }
  trial = Cohort(read(files)).trying([equivalence("Elm", "MTH 2", "STAT 200")])
  download = equivalences_with(trial.effects, files)
  expect csv.rows(download, ',') == expected
  expect equivalences_with([], Sheets { ..files, equivalences: download }) == download
}

test "a set and a negative figure are written plainly, unless that could be run as a formula" {
  expect written(["Elm", "A + B", "", "-3.00"]) == "Elm,A + B,,-3.00\r\n"
  for risky in ["-1+1", "+ A + B", " + B", "A; + B", "A, + B", "A\t + B", "=A + B"] {
    expect written(["Elm", risky, "-3.00"]) == escaped(["Elm", risky, "-3.00"], [])
  }

  expect written(["-3.00", "A + B"]) == escaped(["-3.00", "A + B"], [])
}

test "a code with a plus in it comes back as one course, alone or in a set" {
  code = each("C++ 1", "A + B", "A +", "+ B")
  files = lab_sheets_with([], ["{code},Any,Any,2,A"])
  for tried in [at_elm([code], "SCI 105"), at_elm(["BIO 1", code, "BIO 1L"], "SCI 105")] {
    trial = Cohort(read(files)).trying([tried])
    reopened = read(Sheets { ..files, equivalences: equivalences_with(trial.effects, files) })
    expect reopened.equivalences.covers(tried)
  }
}
