// A college has far more on file than its students use, and none of that should slow a click.
import test_tabs { css }
import ./files/sheets { Sheet, Sheets }
import ./page_helpers { open_college, outcomes, scores, store_trials }
import ./small_college { equivalence, small_sheets }

with test_tabs

// Each of 1,500 students has a gap of their own, and 100,000 other courses are on file.
fn large_sheets() -> Sheets {
  var transcripts = Text(Sheet.transcripts.header), equivalences = Text(Sheet.equivalences.header)
  for at in 0..1500 {
    transcripts.add("\n{at},Any,Psychology,Elm,MTH {at},Statistics,Mathematics,3,A")
  }

  for at in 0..100_000 { equivalences.add("\nOak,{at},ENGL 101") }
  Sheets { ..small_sheets, transcripts, equivalences }
}

test "every kind of click ends in good time at a large college, with 200 trials going" {
  set_time_limit(120s)

  tab = open_college(files: large_sheets())
  tried = List.filled_by(200, at => equivalence("Elm", "MTH {at}", "STAT 200"))
  store_trials(tab, tried)
  for button in [
    ".gap:first-child [aria-label^=Try]",
    ".gap:first-child [aria-label^=Rule]",
    ".ranking > button",
    ".trial:first-child [aria-label^=Stop]",
    ".facet-major .choice",
    ".gap:first-child .name",
    ".proposal .primary",
    ".tables [role=tab]:nth-child(2)",
    ".tables [role=tab]:nth-child(3)",
  ] {
    tab.press_in(css(button), "enter")
  }

  expect scores(tab) == ["201", "603", "201 of 4,500"]
}

// Each student has three lectures with labs, and each of the six courses counts alone too.
test "a trial ends in good time when 2,500 students have three complete sets each" {
  set_time_limit(120s)

  var transcripts = Text(Sheet.transcripts.header), equivalences = Text(Sheet.equivalences.header)
  for at in 0..3 {
    equivalences.add("\nElm,A {at} + B {at},PSYC 100\nElm,A {at},ENGL 101\nElm,B {at},ENGL 101")
  }

  for student in 0..2500 {
    transcripts.add("\n{student},Any,Psychology,Elm,MTH 2,Statistics,Mathematics,3,A")
    for at in 0..3 {
      transcripts.add("\n{student},Any,Psychology,Elm,A {at},Any,Any,3,A")
      transcripts.add("\n{student},Any,Psychology,Elm,B {at},Any Lab,Any,1,A")
    }
  }

  tab = open_college(files: Sheets { ..small_sheets, transcripts, equivalences })
  tab.press_in("Try Elm MTH 2 as STAT 200", "enter")
  expect scores(tab) == ["2,500", "7,500", "7,500 of 7,500"]
}

// Each student has these lectures with labs, which compete with their own courses for a place, and
// five more courses that aren't on file.
fn sheets_with_sets(count: Int) -> Sheets {
  numbers = List.filled_by(count, at => at + 1)
  gaps: List<Text> = ["Drawing", "Ethics", "French", "Geology", "History"]
  ours = numbers.flat_map(k => [Text("SCI {k}"), "LEC {k}", "LAB {k}"])
  taken = numbers.flat_map(k => [Text("B {k},Any,Any,3"), "L {k},Any,Any,1"])
    + gaps.map(title => "{title},{title},{title},3")
  Sheets {
    catalog: Sheet.catalog.header + (ours + gaps).map(code => "\n{code},{code},{code}").join(""),
    requirements: Sheet.requirements.header
      + "\nNursing,Sets,{min(count, 4)},{numbers.map(k => "SCI {k}").join(";")}"
      + "\nNursing,Any,4,{ours.join(";")}\nNursing,Room,30,ELECTIVE",
    equivalences: Sheet.equivalences.header
      + numbers
        .map(k => "\nElm,B {k} + L {k},SCI {k}\nElm,B {k},LEC {k}\nElm,L {k},LAB {k}")
        .join(""),
    transcripts: Sheet.transcripts.header
      + List
        .filled_by(2500, id => taken.map(line => "\n{id},Any,Nursing,Elm,{line},A").join(""))
        .join(""),
  }
}

// slow/waits.mjs times these.
test "the fit is exact for 2,500 students whose three or six sets compete with their own courses" {
  set_time_limit(120s)

  (count, required, met) =
    each((3, "30,000", "12,500 of 17,500"), (6, "60,000", "20,000 of 20,000"))
  tab = open_college(files: sheets_with_sets(count))
  expect outcomes(tab) == [required, "0", "0", "37,500"] and scores(tab) == ["0", "0", met]
  tab.press_in("Try Elm Ethics as Ethics", "enter")
  expect scores(tab) == ["0", "7,500", met] and tab.count(css(".gap")) == 4
  tab.press_in("Rule out Elm French as French", "enter")
  expect tab.count(css(".gap")) == 3
}

// Each student took Composition eight times over, and needs one of the seven duplicates as
// PSYC 100.
test "a trial ends in good time when 2,500 students have seven duplicates each" {
  set_time_limit(120s)

  var transcripts = Text(Sheet.transcripts.header), equivalences = Text(Sheet.equivalences.header)
  equivalences.add("\nElm,A 7,PSYC 100")
  for at in 0..8 { equivalences.add("\nElm,A {at},ENGL 101") }
  for student in 0..2500 {
    transcripts.add("\n{student},Any,Psychology,Elm,MTH 2,Statistics,Mathematics,3,A")
    for at in 0..8 {
      transcripts.add("\n{student},Any,Psychology,Elm,A {at},Any,Any,3,A")
    }
  }

  tab = open_college(files: Sheets { ..small_sheets, transcripts, equivalences })
  tab.press_in("Try Elm MTH 2 as STAT 200", "enter")
  expect scores(tab) == ["2,500", "7,500", "7,500 of 7,500"]
  expect outcomes(tab) == ["22,500", "0", "0", "45,000"]
}
