// Names come from a college's own files, so two different things may be written the same way.
import test_tabs { BrowserTab, css }
import ./builders { file_of, with_lines }
import ./files/sheets { Sheets }
import ./page_helpers { open_college }
import ./small_college { small_sheets }

with test_tabs

// Each line is a college, a course and a title, which Ada took for 1 credit, then 2, and so on.
fn open_with_courses(lines: [Text]) -> BrowserTab {
  taken = List.filled_by(lines.size, at => "1,Ada,Psychology,{lines[at]},Mathematics,{at + 1},A")
  open_college(files: Sheets { ..small_sheets, transcripts: file_of(:transcripts, taken) })
}

// Run together, both of these are "Elm A B".
fn open_twins() -> BrowserTab {
  open_with_courses(["Elm A,B,Statistics", "Elm,A B,Statistics"])
}

test "the buttons for two such courses say where the college's name ends" {
  tab = open_twins()
  expect [1, 2].map(row => tab.name_of(css(".gap:nth-child({row}) [aria-label^=Try]")))
    == ["Try Elm, course A B as STAT 200", "Try Elm A, course B as STAT 200"]
}

test "a gap's button doesn't pass, with the focus, to another gap of the same name" {
  tab = open_twins()
  tab.press_in(css(".gap:first-child [aria-label^=Rule]"), "enter")
  tab.press("enter")
  expect tab.texts(css(".gap small")) == ["Elm A · B"]
}

test "a trial that's been opened stays the open one, when another of the same name is added" {
  tab = open_twins()
  tab.click(css(".gap:last-child [aria-label^=Try]"))
  tab.click("Who gains from Elm A, course B as STAT 200")
  tab.click(css(".gap [aria-label^=Try]"))
  expect tab.texts(css(".trial:first-child .gains")) == []
  expect tab.texts(css(".trial:last-child .gains"))
    == ["Ada meets Foundations (1 of 2), recovers 1 credit"]
}

test "a gap opens its own course, though another has the same code and title run together" {
  tab = open_with_courses(["Elm,MTH 5,A Statistics", "Elm,MTH 5 A,Statistics"])
  (code, credits) = each(("MTH 5", "1 credit"), ("MTH 5 A", "2 credits"))
  tab.click("Who would gain from Elm {code} as STAT 200")
  expect tab.has_text(css(".forecast p"), "recover {credits},")
  tab.click("Try it")
  expect tab.texts(css(".trial .lines:first-child small")) == ["Elm · {code}"]
}

test "a gap opens its own course of ours, though another has the same code and title run together" {
  catalog = small_sheets.catalog.replace("subject\n", "subject\nSTAT,200 Statistics,Mathematics\n")
  tab = open_college(files: Sheets { ..small_sheets, catalog })
  tab.click("Who would gain from Elm MTH 2 as STAT 200")
  expect tab.has_text(css(".forecast p"), "It would spare 2 repeated courses")
}

// The names of the buttons that match in each row of a list.
fn spoken(tab: BrowserTab, row: Str, buttons: [Str]) -> List<Text> {
  var names = List<Text>()
  for at in 1..=tab.count(css(row)) {
    for button in buttons {
      names.push(tab.name_of(css("{row}:nth-child({at}) {button}")))
    }
  }

  names
}

test "no two buttons for gaps or trials are spoken alike, however their names run together" {
  set_time_limit(120s)

  var lines = List<Text>()
  for college in ["Elm", "Elm A", "Elm, course A"] {
    for code in ["B", "a b", "B as C", "A B as C", "a, course B", "B as D (2)"] {
      // Each has a student of its own, so that none becomes a duplicate.
      lines.push("{lines.size},Ada,Psychology,\"{college}\",\"{code}\",Logic,Mathematics,0.25,A")
    }
  }

  ours = ["D", "C as D", "D (2)"].map(code => "{code},Logic,Mathematics")
  tab = open_college(files: Sheets {
    ..small_sheets,
    catalog: with_lines(small_sheets.catalog, ours),
    transcripts: file_of(:transcripts, lines),
  })

  // Each trial takes its course's three gaps off the list.
  for trials in [0, 6, 6, 6] {
    for _ in 0..trials {
      tab.press_in(css(".gap:first-child [aria-label^=Try]"), "enter")
    }

    names = spoken(tab, ".gap", [".name", "[aria-label^=Try]", "[aria-label^=Rule]"])
      + spoken(tab, ".trial", ["[aria-label^=Who]", "[aria-label^=Stop]"])
    expect names.filter(name => names.count(it => it.equals_no_case_ascii(name)) > 1) == []
  }

  expect tab.count(css(".trial")) == 18
}
