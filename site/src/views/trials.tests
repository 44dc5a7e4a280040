import test_tabs { css }
import ../one_student { ada_sheets }
import ../page_helpers { drop, open_college, outcomes, scores }

with test_tabs

test "the trials can be downloaded, ahead of the equivalences on file" {
  tab = open_college()
  tab.click("Try Elm MTH 2 as STAT 200")
  tab.click("Download")
  lines = tab.downloads()[0].text().lines()
  expect lines[0].ends_with("college,course,counts as,status,repeats spared,credits recovered")
  expect lines[1..3] == ["Elm,MTH 2,STAT 200,Proposed,2,3.00", "Elm,MTH 1,MATH 151,On file,,"]
  expect lines.size == 8
}

test "all the trials can be stopped, and Undo keeps one that was begun since" {
  tab = open_college()
  tab.click("Try Elm MTH 2 as STAT 200")
  tab.click("Try Elm PSY 1 as PSYC 100")
  expect tab.texts(css(".summary .badge")) == ["With 2 equivalences on trial"]
  tab.click("Stop all")
  expect scores(tab) == ["0", "0", "4 of 9"] and tab.count(css(".summary .badge")) == 0
  tab.click("Try Oak WRT 1 as ENGL 101")
  tab.click("Undo")
  expect scores(tab) == ["4", "10", "8 of 9"]
}

test "Undo keeps the trials in order, and the download has each with its own figures" {
  tab = open_college()
  tab.click("Try Elm MTH 2 as STAT 200")
  tab.click("Try Oak WRT 1 as ENGL 101")
  tab.click("Stop all")
  tab.click("Undo")
  tab.click("Download")
  expect tab.downloads()[0].text().lines()[1..3]
    == ["Elm,MTH 2,STAT 200,Proposed,2,3.00", "Oak,WRT 1,ENGL 101,Proposed,1,3.00"]
}

test "the download keeps who approved a line, and still calls it proposed once it's been opened" {
  tab = open_college(files: ada_sheets)
  tab.click("Try Elm ENG 1 as ENGL 101")
  tab.click("Download")
  header =
    "\u{feff}college,course,counts as,approved by,status,repeats spared,credits recovered\r\n"
  lines = "Elm,ENG 1,ENGL 101,,Proposed,1,3.00\r\nElm,MTH 1,MATH 101,Math chair,On file,,\r\n"
  expect tab.downloads()[0].body == (header + lines).bytes

  tab.click("Stop all")
  tab.click("Files")
  drop(tab, "proposed.csv", tab.downloads()[0].body)
  tab.click("Use these files")
  expect outcomes(tab) == ["8", "0", "0", "0"] and scores(tab) == ["0", "0", "2 of 2"]

  tab.click("Try any equivalence")
  tab.type("Their course", "Elm · ENG 1 Composition")
  tab.type("Would count as", "MATH 101 Calculus I")
  tab.press("enter")
  tab.click("Try it")
  tab.click("Download")
  expect tab.downloads()[1].body == "{header}Elm,ENG 1,MATH 101,,Proposed,0,0.00\r\n{lines}".bytes
}
