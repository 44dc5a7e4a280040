import test_tabs { css }
import ../page_helpers { open_college, scores }

with test_tabs

test "a gap says who it would help, before anything is tried" {
  tab = open_college()
  tab.click("Who would gain from Elm MTH 2 as STAT 200")
  expect tab.texts(css(".gains li"))
    == ["Ada meets Calculus, recovers 3 credits", "Ben meets Foundations (1 of 2)"]
  expect scores(tab) == ["0", "0", "4 of 9"]
}

test "a student can be looked at from the form, which is still there afterward" {
  tab = open_college()
  tab.click("Who would gain from Elm MTH 2 as STAT 200")
  tab.click(css(".gains button", text: "Ben"))
  expect tab.texts(css(".student h2")) == ["Ben"]
  tab.press("escape")
  tab.click("Try it")
  expect scores(tab) == ["2", "3", "6 of 9"]
}

test "a trial says who it helped, and counts those that it didn't" {
  tab = open_college()
  tab.click("Who would gain from Elm MTH 2 as STAT 200")
  tab.type("Would count as", "PSYC 100 General Psychology")
  tab.press("enter")
  tab.click("Try it")
  expect tab.texts(css(".effect small")) == ["2 students refitted · 0 credits recovered"]
  expect tab.count(css(".gains")) == 0
  tab.click("Who gains from Elm MTH 2 as PSYC 100")
  expect tab.texts(css(".gains li"))
    == ["Ben meets Foundations (1 of 2)", "1 student gains nothing."]
}
