import test_tabs { BrowserTab, css, role }
import ../page_helpers { open_college, outcomes, pick, propose, scores }

with test_tabs

fn forecast(tab: BrowserTab) -> Text { tab.texts(css(".forecast p")).join("") }

test "any course can be tried as any of ours, and does what was forecast" {
  tab = open_college()
  tab.click("Try any equivalence")
  pick(tab, "Their course", "weld oak")
  expect forecast(tab) == "Today: Not accepted. Choose what else it might count as."
  pick(tab, "Would count as", "engl")
  expect forecast(tab)
    == "It would spare 1 repeated course and recover 2 credits, for the 1 student who took it."
  expect scores(tab) == ["0", "0", "4 of 9"]
  tab.click("Try it")
  expect scores(tab) == ["1", "2", "5 of 9"] and tab.count(css(".proposal")) == 0
}

test "a forecast is on top of the trials, and counts everyone who took the course" {
  tab = open_college()
  tab.click("Try Oak WRT 1 as ENGL 101")
  propose(tab, ["welding"], "engl")
  expect forecast(tab)
    == "It would spare 0 repeated courses and recover 0 credits, for the 1 student who took it."

  // Ada recovers 3 credits, and Ben loses 3 to a duplicate.
  pick(tab, "Their course", "elm statistics")
  expect forecast(tab)
    == "It would spare 1 repeated course and recover 0 credits, for the 2 students who took it."
}

test "a course from the table can be tried as elective credit" {
  tab = open_college()
  tab.click("Equivalences")
  tab.click("College Composition")
  expect tab.value("Their course") == "Oak · WRT 1 College Composition"
  pick(tab, "Would count as", "elective")
  tab.click("Try it")
  expect scores(tab) == ["0", "2", "4 of 9"] and outcomes(tab) == ["15", "7", "4.5", "9"]
}

test "our courses in the same subject are offered first" {
  tab = open_college()
  tab.click("Try any equivalence")
  pick(tab, "Their course", "psy")
  tab.press_in("Would count as", "down")
  expect tab.texts(css(".proposal [role=option]")) == [
    "PSYC 100 General Psychology", "MATH 151 Calculus I", "STAT 200 Statistics",
    "ENGL 101 Composition", "Elective credit",
  ]
}

test "an equivalence that's on file or on trial can't be tried again" {
  tab = open_college()
  tab.click("Try Elm MTH 2 as STAT 200")
  tab.click("Try any equivalence")
  pick(tab, "Their course", each("elm calculus", "elm statistics"))
  pick(
    tab,
    "Would count as",
    if tab.value("Their course").contains("MTH 1") { "math" } else { "stat" },
  )
  expect forecast(tab) == "It already counts as that, so nothing would change."
  expect tab.is_disabled("Try it")
}

test "a choice that's been typed over isn't tried, and the next form starts empty" {
  tab = open_college()
  propose(tab, ["welding"], "engl")
  pick(tab, "Their course", "basket weaving")
  expect forecast(tab) == "Choose one of their courses from the list." and tab.is_disabled("Try it")
  tab.click("Cancel")
  tab.click("Try any equivalence")
  expect tab.value("Their course") == "" and tab.value("Would count as") == ""
  expect scores(tab) == ["0", "0", "4 of 9"]
}

test "trying a gap that was ruled out brings it back" {
  tab = open_college()
  tab.click("Rule out Elm PSY 1 as PSYC 100")
  propose(tab, ["psy"], "psy")
  tab.click("Try it")
  tab.click("Stop trying Elm PSY 1 as PSYC 100")
  expect tab.count(css(".gap")) == 3
}
