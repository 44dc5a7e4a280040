import test_tabs { css, open_tab }
import ../builders { equivalence }
import ../page_helpers {
  bar_width, choose, open_college, outcomes, scores, store_files, store_trials,
}
import ../small_college { small_sheets }

with test_tabs

test "the ranking gives each gap's cost, and follows the focus" {
  tab = open_college()
  expect tab.texts(css(".gap .lines")) == [
    "Elm · MTH 2 Elementary Statistics → STAT 200 Statistics",
    "Elm · PSY 1 Introduction to Psychology → PSYC 100 General Psychology",
    "Oak · WRT 1 College Composition → ENGL 101 Composition",
  ]
  expect tab.texts(css(".figures"))
    == ["2 repeats · 3 credits lost", "1 repeat · 4 credits lost", "1 repeat · 3 credits lost"]
  expect bar_width(tab, ".gap", 1) == 100.0 and bar_width(tab, ".gap", 2) == 50.0
  choose(tab, "Psychology")
  expect tab.texts(css(".figures")) == ["1 repeat · 4 credits lost", "1 repeat · 0 credits lost"]
  choose(tab, "Mathematics")
  expect tab.texts(css(".gap strong")) == ["Elementary Statistics"]
  choose(tab, "Oak")
  expect tab.is_visible("No lookalike course costs these students anything.")
}

test "trying an equivalence refits its students, and stopping puts them back" {
  tab = open_college()
  tab.click("Try Elm MTH 2 as STAT 200")
  expect tab.texts(css(".effect"))
    == ["Spares 2 repeated courses 2 students refitted · 3 credits recovered"]
  expect scores(tab) == ["2", "3", "6 of 9"]
  expect outcomes(tab) == ["21", "2", "0.5", "12"]
  expect tab.texts(css(".change")) == ["+6", "−3", "−3"]
  expect tab.count(css(".gap")) == 2

  tab.click("Try Elm PSY 1 as PSYC 100")
  expect scores(tab) == ["3", "7", "7 of 9"]
  tab.click("Stop trying Elm MTH 2 as STAT 200")
  expect scores(tab) == ["1", "4", "5 of 9"] and outcomes(tab) == ["19", "5", "3.5", "8"]

  choose(tab, "Oak")
  expect tab.count(css(".change")) == 0
}

test "trials last through a reload, and two tabs add to the same list" {
  tab = open_college()
  other = open_tab("/")
  tab.click("Try Elm MTH 2 as STAT 200")
  other.click("Try Oak WRT 1 as ENGL 101")
  tab.reload()
  expect scores(tab) == ["3", "6", "7 of 9"] and scores(other) == scores(tab)
}

test "a double click tries just one equivalence" {
  tab = open_college()
  expect tab.bounding_box("Try Elm MTH 2 as STAT 200").width > 0.0  // This asks for a real browser.
  tab.double_click("Try Elm MTH 2 as STAT 200")
  expect tab.count(css(".trial")) == 1
}

test "a gap can be ruled out, and brought back" {
  tab = open_college()
  tab.click("Rule out Elm PSY 1 as PSYC 100")
  expect tab.texts(css(".gap strong")) == ["Elementary Statistics", "College Composition"]
  tab.click("Bring back 1 ruled out")
  expect tab.count(css(".gap")) == 3
}

test "a saved trial is passed over if its courses are unknown, or it's on file by now" {
  tab = open_college()
  tried = [
    equivalence("Ash", "MTH 2", "STAT 200"),
    equivalence("Elm", "MTH 2", "STAT 999"),
    equivalence("Elm", "MTH 1", "MATH 151"),
    equivalence("Oak", "WLD 1", none),
  ]
  store_trials(tab, tried)
  expect tab.count(css(".trial")) == 1 and scores(tab) == ["0", "2", "4 of 9"]
}

test "ruling out a second gap keeps the first out, and the rest are numbered from one" {
  tab = open_college()
  tab.click("Rule out Elm MTH 2 as STAT 200")
  tab.click("Rule out Oak WRT 1 as ENGL 101")
  expect tab.texts(css(".gap strong")) == ["Introduction to Psychology"]
  expect tab.is_visible("Bring back 2 ruled out") and tab.texts(css(".rank")) == ["1"]
}

fn first_number(text: Str) -> Int {
  text.cut(' ').0.replace(",", "").to_int() else panic("{text} doesn't begin with a number")
}

test "on the sample, each top gap in turn meets as many more requirements as it promised" {
  tab = open_tab("/")
  on_file = first_number(scores(tab)[2])
  var promised = 0
  for _ in 0..10 {
    promised += first_number(tab.texts(css(".figures"))[0])
    tab.press_in(css(".gap:first-child [aria-label^=Try]"), "enter")
    expect (first_number(scores(tab)[0]), first_number(scores(tab)[2]))
      == (promised, on_file + promised)
  }

  expect promised >= 10 and tab.count(css(".trial")) == 10
}

test "bringing back what's ruled out in the sample leaves what was ruled out in your own files" {
  tab = open_college()
  tab.click("Rule out Elm PSY 1 as PSYC 100")
  store_files(tab, none)
  tab.press_in(css(".gap:first-child [aria-label^=Rule]"), "enter")
  tab.click("Bring back 1 ruled out")
  store_files(tab, small_sheets)
  expect tab.texts(css(".gap strong")) == ["Elementary Statistics", "College Composition"]
}
