import ../rules/cohort { Cohort }
import ../small_college { equivalence, small_sheets }
import ./reading { read }

test "opening the written file gives what the trials did, whatever a college is called" {
  name = each("Elm", "=Elm", "Élm 'n' Ash")
  files = Sheets {
    ..small_sheets,
    transcripts: small_sheets.transcripts.replace("Elm", name),
    equivalences: small_sheets.equivalences.replace("Elm", name),
  }

  trial = Cohort(read(files))
    .trying([equivalence(name, "MTH 2", "STAT 200"), equivalence("Oak", "WLD 1", none)])
  equivalences = equivalences_with(trial.effects, files)
  expect not equivalences.contains("\n=")

  reopened = Cohort(read(Sheets { ..files, equivalences }))
  expect reopened.audits.map(it => it.total) == trial.cohort.audits.map(it => it.total)
}

// These mean something in a CSV file, or to a spreadsheet.
table Mark   | text: Str {
  comma      | ","
  semicolon  | ";"
  quote      | "\""
  apostrophe | "'"
  equals     | "="
  minus      | "-"
  space      | " "
  tab        | "\t"
  line_break | "\n"
  letter     | "é"
}

test "a name with any marks in it comes back from the written file as it was" (marks: List<Mark>) {
  cell = "\"{marks.map(mark => mark.text.replace("\"", "\"\"")).join("")}Elm\""
  files = Sheets {
    ..small_sheets,
    transcripts: small_sheets.transcripts.replace("Elm", cell),
    equivalences: small_sheets.equivalences.replace("Elm", cell),
  }

  records = read(files)
  name = records.students[0].colleges()[0]
  trial = Cohort(records).trying([equivalence(name, "MTH 2", "STAT 200")])
  reopened = read(Sheets { ..files, equivalences: equivalences_with(trial.effects, files) })
  by_hand = Sheets { ..files, equivalences: "{files.equivalences}\n{cell},MTH 2,STAT 200" }
  expect reopened == read(by_hand)
}
