import test_tabs { css }
import ../page_helpers { open_college, scores }

with test_tabs

test "the trials can be downloaded, ahead of the equivalences on file" {
  tab = open_college()
  tab.click("Try Elm MTH 2 as STAT 200")
  tab.click("Download")
  lines = tab.downloads()[0].text().lines()
  expect lines[0].ends_with("college,course,counts as,status,repeats spared,credits recovered")
  expect lines[1..3] == ["Elm,MTH 2,STAT 200,Proposed,2,3.00", "Elm,MTH 1,MATH 151,On file,,"]
  expect lines.size == 8
}

test "all the trials can be stopped, and Undo keeps one that was begun since" {
  tab = open_college()
  tab.click("Try Elm MTH 2 as STAT 200")
  tab.click("Try Elm PSY 1 as PSYC 100")
  expect tab.texts(css(".summary .badge")) == ["With 2 equivalences on trial"]
  tab.click("Stop all")
  expect scores(tab) == ["0", "0", "4 of 9"] and tab.count(css(".summary .badge")) == 0
  tab.click("Try Oak WRT 1 as ENGL 101")
  tab.click("Undo")
  expect scores(tab) == ["4", "10", "8 of 9"]
}

test "Undo keeps the trials in order, and the download has each with its own figures" {
  tab = open_college()
  tab.click("Try Elm MTH 2 as STAT 200")
  tab.click("Try Oak WRT 1 as ENGL 101")
  tab.click("Stop all")
  tab.click("Undo")
  tab.click("Download")
  expect tab.downloads()[0].text().lines()[1..3]
    == ["Elm,MTH 2,STAT 200,Proposed,2,3.00", "Oak,WRT 1,ENGL 101,Proposed,1,3.00"]
}
