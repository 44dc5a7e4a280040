import test_tabs { BrowserTab, css }
import ../one_student { ada_sheets }
import ../page_helpers { drop, open_college, outcomes, scores }

with test_tabs

fn open_dialog() -> BrowserTab {
  tab = open_college(files: ada_sheets)
  tab.click("Files")
  tab
}

fn warnings(tab: BrowserTab) -> List<Text> { tab.texts(css(".findings li")) }

test "a mistyped major and a mistyped code are named, and the files can still be used" {
  tab = open_dialog()
  drop(tab, "same.csv", ada_sheets.equivalences)
  expect tab.texts(css(".findings")) == ["The files agree, and have 1 student."]
  drop(tab, "needs.csv", ada_sheets.requirements.replace("All majors", "All degrees"))
  drop(tab, "new.csv", ada_sheets.equivalences.replace("MTH 1", "MTH-1"))
  expect tab.is_visible("The files agree, and have 1 student.")
  expect warnings(tab) == [
    "No student has the major “All degrees”.",
    "At Elm, “MTH 1” has no equivalence, though “MTH-1” has.",
  ]
  tab.click("Use these files")
  expect outcomes(tab) == ["0", "0", "0", "8"] and scores(tab)[2] == "0 of 1"
}

test "a college with no equivalence is named, and so are the first five majors that nobody has" {
  tab = open_dialog()
  drop(tab, "new.csv", ada_sheets.equivalences.replace("Elm", "Elm College"))
  expect warnings(tab) == ["The college “Elm” has no equivalence at all."]

  majors = ["Law", "Art", "Music", "Dance", "Physics", "Drama", "Botany"]
  lines = majors.map(major => "\n{major},Calculus,1,MATH 101").join("")
  drop(tab, "needs.csv", ada_sheets.requirements + lines)
  expect warnings(tab) == [
    "No student has the major “Law”.",
    "No student has the major “Art”.",
    "No student has the major “Music”.",
    "No student has the major “Dance”.",
    "No student has the major “Physics”.",
    "And 2 more majors that no student has.",
    "The college “Elm” has no equivalence at all.",
  ]
}
