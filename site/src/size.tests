// A college has far more on file than its students use, and none of that should slow a click.
import json
import test_tabs { css }
import ./files/sheets { Sheet, Sheets }
import ./page_helpers { open_college, outcomes, scores }
import ./rules/plan { Plan }
import ./small_college { equivalence, small_sheets }

with test_tabs

// Each of 1,500 students has a gap of their own, and 100,000 other courses are on file.
fn large_sheets() -> Sheets {
  var transcripts = Text(Sheet.transcripts.header), equivalences = Text(Sheet.equivalences.header)
  for at in 0..1500 {
    transcripts.add("\n{at},Any,Psychology,Elm,MTH {at},Statistics,Mathematics,3,A")
  }

  for at in 0..100_000 { equivalences.add("\nOak,{at},ENGL 101") }
  Sheets { ..small_sheets, transcripts, equivalences }
}

test "every kind of click ends in good time at a large college, with 200 trials going" {
  set_time_limit(120s)

  tab = open_college(files: large_sheets())
  tried = List.filled_by(200, at => equivalence("Elm", "MTH {at}", "STAT 200"))
  tab.store(:local, "plan", json.encode(Plan { tried }))
  for button in [
    ".gap:first-child [aria-label^=Try]",
    ".gap:first-child [aria-label^=Rule]",
    ".ranking > button",
    ".trial:first-child [aria-label^=Stop]",
    ".facet-major .choice",
    ".gap:first-child .name",
    ".proposal .primary",
    ".tables [role=tab]:nth-child(2)",
    ".tables [role=tab]:nth-child(3)",
  ] {
    tab.press_in(css(button), "enter")
  }

  expect scores(tab) == ["201", "603", "201 of 4,500"]
}

// Each student has three lectures with labs, and each of the six courses counts alone too.
test "a trial ends in good time when 2,500 students have three complete sets each" {
  set_time_limit(120s)

  var transcripts = Text(Sheet.transcripts.header), equivalences = Text(Sheet.equivalences.header)
  for at in 0..3 {
    equivalences.add("\nElm,A {at} + B {at},PSYC 100\nElm,A {at},ENGL 101\nElm,B {at},ENGL 101")
  }

  for student in 0..2500 {
    transcripts.add("\n{student},Any,Psychology,Elm,MTH 2,Statistics,Mathematics,3,A")
    for at in 0..3 {
      transcripts.add("\n{student},Any,Psychology,Elm,A {at},Any,Any,3,A")
      transcripts.add("\n{student},Any,Psychology,Elm,B {at},Any Lab,Any,1,A")
    }
  }

  tab = open_college(files: Sheets { ..small_sheets, transcripts, equivalences })
  tab.press_in("Try Elm MTH 2 as STAT 200", "enter")
  expect scores(tab) == ["2,500", "7,500", "7,500 of 7,500"]
}

// Each student took Composition eight times over, and needs one of the seven duplicates as
// PSYC 100.
test "a trial ends in good time when 2,500 students have seven duplicates each" {
  set_time_limit(120s)

  var transcripts = Text(Sheet.transcripts.header), equivalences = Text(Sheet.equivalences.header)
  equivalences.add("\nElm,A 7,PSYC 100")
  for at in 0..8 { equivalences.add("\nElm,A {at},ENGL 101") }
  for student in 0..2500 {
    transcripts.add("\n{student},Any,Psychology,Elm,MTH 2,Statistics,Mathematics,3,A")
    for at in 0..8 {
      transcripts.add("\n{student},Any,Psychology,Elm,A {at},Any,Any,3,A")
    }
  }

  tab = open_college(files: Sheets { ..small_sheets, transcripts, equivalences })
  tab.press_in("Try Elm MTH 2 as STAT 200", "enter")
  expect scores(tab) == ["2,500", "7,500", "7,500 of 7,500"]
  expect outcomes(tab) == ["22,500", "0", "0", "45,000"]
}
