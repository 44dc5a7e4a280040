import test_tabs { css }
import ../files/sheets { Sheets }
import ../page_helpers { choose, open_college, rows }
import ../small_college { small_sheets }

with test_tabs

test "the students who lose the most come first, and a trial changes their rows" {
  tab = open_college()
  expect rows(tab, ".area-tables") == [
    "Ada 1 | Elm | Engineering | 1 of 3 | 12.5 | 6.5",
    "Cy 3 | Oak | Engineering | 2 of 3 | 13 | 5",
    "Ben 2 | Elm | Psychology | 1 of 3 | 10 | 4",
  ]
  tab.click("Try Elm MTH 2 as STAT 200")
  expect rows(tab, ".area-tables") == [
    "Cy 3 | Oak | Engineering | 2 of 3 | 13 | 5",
    "Ben 2 | Elm | Psychology | 2 of 3 | 10 | 4",
    "Ada 1 | Elm | Engineering | 2 of 3 | 12.5 | 3.5",
  ]
}

test "the table has just the students and the credits in focus" {
  tab = open_college()
  choose(tab, "Arts")
  expect rows(tab, ".area-tables") == ["Ada 1 | Elm | Engineering | 1 of 3 | 2.5 | 2.5"]
  choose(tab, "Oak")
  expect tab.is_visible("There are no students to show.")
}

test "a student from two colleges shows under each, with the credit from that one" {
  more = "\n2,Ben,Psychology,Oak,MTH 1,Statistics,Mathematics,3,A"
  tab = open_college(files: Sheets { ..small_sheets, transcripts: small_sheets.transcripts + more })
  choose(tab, "Oak")
  expect rows(tab, ".area-tables")[1] == "Ben 2 | Elm, Oak | Psychology | 2 of 3 | 3 | 0"
}

test "a student can be found by name" {
  tab = open_college()
  tab.type(css(".area-tables input[type=search]"), "ben")
  expect rows(tab, ".area-tables") == ["Ben 2 | Elm | Psychology | 1 of 3 | 10 | 4"]
}

test "a student's bar shows where their credits went" {
  expect open_college().attribute(css(".area-tables tbody tr:first-child .split-bar"), "aria-label")
    == "4 required, 2 elective, 3.5 surplus, 3 refused"
}
