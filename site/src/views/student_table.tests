import test_tabs { css }
import ../page_helpers { choose, open_college, rows }

with test_tabs

test "the students who lose the most come first, and a trial changes their rows" {
  tab = open_college()
  expect rows(tab, ".area-tables") == [
    "Ada 1 | Elm | Engineering | 1 of 3 | 12.5 | 6.5",
    "Cy 3 | Oak | Engineering | 2 of 3 | 13 | 5",
    "Ben 2 | Elm | Psychology | 1 of 3 | 10 | 4",
  ]
  tab.click("Try Elm MTH 2 as STAT 200")
  expect rows(tab, ".area-tables") == [
    "Cy 3 | Oak | Engineering | 2 of 3 | 13 | 5",
    "Ben 2 | Elm | Psychology | 2 of 3 | 10 | 4",
    "Ada 1 | Elm | Engineering | 2 of 3 | 12.5 | 3.5",
  ]
}

test "the table has just the students and the credits in focus" {
  tab = open_college()
  choose(tab, "Arts")
  expect rows(tab, ".area-tables") == ["Ada 1 | Elm | Engineering | 1 of 3 | 2.5 | 2.5"]
  choose(tab, "Oak")
  expect tab.is_visible("There are no students to show.")
}

test "a student can be found by name" {
  tab = open_college()
  tab.type(css(".area-tables input[type=search]"), "ben")
  expect rows(tab, ".area-tables") == ["Ben 2 | Elm | Psychology | 1 of 3 | 10 | 4"]
}
