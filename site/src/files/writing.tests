import ../rules/cohort { Cohort }
import ../small_college { equivalence, small_sheets }
import ./reading { read }

test "opening the written file gives what the trials did, whatever a college is called" {
  name = each("Elm", "=Elm", "Élm 'n' Ash")
  files = Sheets {
    ..small_sheets,
    transcripts: small_sheets.transcripts.replace("Elm", name),
    equivalences: small_sheets.equivalences.replace("Elm", name),
  }

  trial = Cohort(read(files))
    .trying([equivalence(name, "MTH 2", "STAT 200"), equivalence("Oak", "WLD 1", none)])
  equivalences = equivalences_with(trial.effects, files)
  expect not equivalences.contains("\n=")

  reopened = Cohort(read(Sheets { ..files, equivalences }))
  expect reopened.audits.map(it => it.total) == trial.cohort.audits.map(it => it.total)
}
