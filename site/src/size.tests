// A college has far more on file than its students use, and none of that should slow a click.
import test_tabs { css }
import ./builders { equivalence, file_of, sheets_of }
import ./files/sheets { Sheets }
import ./page_helpers { open_college, outcomes, scores, store_trials }
import ./small_college { small_sheets }

with test_tabs

// The small college's catalog and degrees, with other equivalences and transcripts.
fn with_records(on_file: [Text], taken: [Text]) -> Sheets {
  Sheets {
    ..small_sheets,
    equivalences: file_of(:equivalences, on_file),
    transcripts: file_of(:transcripts, taken),
  }
}

// The transcripts of 2,500 students, who all passed these courses at Elm.
fn everyone_took(major: Str, courses: [Text]) -> List<Text> {
  List.filled_by(2500, id => id).flat_map(id => courses.map(it => "{id},Any,{major},Elm,{it},A"))
}

const statistics = "MTH 2,Statistics,Mathematics,3"

// Each of 1,500 students has a gap of their own, and 100,000 other courses are on file.
fn large_sheets() -> Sheets {
  with_records(
    List.filled_by(100_000, at => "Oak,{at},ENGL 101"),
    List.filled_by(1500, at => "{at},Any,Psychology,Elm,MTH {at},Statistics,Mathematics,3,A"),
  )
}

test "every kind of click ends in good time at a large college, with 200 trials going" {
  set_time_limit(120s)

  tab = open_college(files: large_sheets())
  tried = List.filled_by(200, at => equivalence("Elm", "MTH {at}", "STAT 200"))
  store_trials(tab, tried)
  for button in [
    ".gap:first-child [aria-label^=Try]",
    ".gap:first-child [aria-label^=Rule]",
    ".ranking > button",
    ".trial:first-child [aria-label^=Stop]",
    ".facet-major .choice",
    ".gap:first-child .name",
    ".proposal .primary",
    ".tables [role=tab]:nth-child(2)",
    ".tables [role=tab]:nth-child(3)",
  ] {
    tab.press_in(css(button), "enter")
  }

  expect scores(tab) == ["201", "603", "201 of 4,500"]
}

// Each student has three lectures with labs, and each of the six courses counts alone too.
test "a trial ends in good time when 2,500 students have three complete sets each" {
  set_time_limit(120s)

  var on_file = List<Text>(), taken: List<Text> = [statistics]
  for at in 0..3 {
    on_file += ["Elm,A {at} + B {at},PSYC 100", "Elm,A {at},ENGL 101", "Elm,B {at},ENGL 101"]
    taken += ["A {at},Any,Any,3", "B {at},Any Lab,Any,1"]
  }

  tab = open_college(files: with_records(on_file, everyone_took("Psychology", taken)))
  tab.press_in("Try Elm MTH 2 as STAT 200", "enter")
  expect scores(tab) == ["2,500", "7,500", "7,500 of 7,500"]
}

// Each student has these lectures with labs, which compete with their own courses for a place, and
// five more courses that aren't on file.
fn sheets_with_sets(count: Int) -> Sheets {
  numbers = List.filled_by(count, at => at + 1)
  gaps: List<Text> = ["Drawing", "Ethics", "French", "Geology", "History"]
  ours = numbers.flat_map(k => [Text("SCI {k}"), "LEC {k}", "LAB {k}"])
  taken = numbers.flat_map(k => [Text("B {k},Any,Any,3"), "L {k},Any,Any,1"])
    + gaps.map(title => "{title},{title},{title},3")
  needs: List<Text> = [
    "Nursing,Sets,{min(count, 4)},{numbers.map(k => "SCI {k}").join(";")}",
    "Nursing,Any,4,{ours.join(";")}",
    "Nursing,Room,30,ELECTIVE",
  ]
  on_file = numbers.flat_map(k => {
    [Text("Elm,B {k} + L {k},SCI {k}"), "Elm,B {k},LEC {k}", "Elm,L {k},LAB {k}"]
  })

  catalog = (ours + gaps).map(code => "{code},{code},{code}")
  sheets_of(catalog, needs, on_file, everyone_took("Nursing", taken))
}

// slow/waits.mjs times these.
test "the fit is exact for 2,500 students whose three or six sets compete with their own courses" {
  set_time_limit(120s)

  (count, required, met) =
    each((3, "30,000", "12,500 of 17,500"), (6, "60,000", "20,000 of 20,000"))
  tab = open_college(files: sheets_with_sets(count))
  expect outcomes(tab) == [required, "0", "0", "37,500"] and scores(tab) == ["0", "0", met]
  tab.press_in("Try Elm Ethics as Ethics", "enter")
  expect scores(tab) == ["0", "7,500", met] and tab.count(css(".gap")) == 4
  tab.press_in("Rule out Elm French as French", "enter")
  expect tab.count(css(".gap")) == 3
}

// Each student took Composition eight times over, and needs one of the seven duplicates as
// PSYC 100.
test "a trial ends in good time when 2,500 students have seven duplicates each" {
  set_time_limit(120s)

  var on_file: List<Text> = ["Elm,A 7,PSYC 100"], taken: List<Text> = [statistics]
  for at in 0..8 {
    on_file.push("Elm,A {at},ENGL 101")
    taken.push("A {at},Any,Any,3")
  }

  tab = open_college(files: with_records(on_file, everyone_took("Psychology", taken)))
  tab.press_in("Try Elm MTH 2 as STAT 200", "enter")
  expect scores(tab) == ["2,500", "7,500", "7,500 of 7,500"]
  expect outcomes(tab) == ["22,500", "0", "0", "45,000"]
}
