import test_tabs { css }
import ../builders { equivalence }
import ../files/sheets { Sheets }
import ../page_helpers { bar_width, choose, open_college, rows, store_trials }
import ../small_college { small_sheets }

with test_tabs

test "each outside course shows what it counts as, and the credit that's lost on it" {
  tab = open_college()
  tab.click("Equivalences")
  expect rows(tab, ".tables") == [
    "Introduction to Psychology PSY 1 | Elm | Not accepted | 1 | 4",
    "Composition ENG 1 | Elm | ENGL 101 Composition | 2 | 3",
    "College Composition WRT 1 | Oak | Not accepted | 1 | 3",
    "Pottery ART 1 | Elm | Elective credit | 1 | 2.5",
    "Welding WLD 1 | Oak | Not accepted | 1 | 2",
    "Elementary Statistics MTH 2 | Elm | Elective credit | 2 | 1",
    "Calculus I MTH 1 | Elm | MATH 151 Calculus I | 1 | 0",
    "Calculus I MTH 9 | Oak | MATH 151 Calculus I | 1 | 0",
    "Statistics MTH 1 | Oak | STAT 200 Statistics | 1 | 0",
  ]
  choose(tab, "Psychology")
  tab.click("Try Elm PSY 1 as PSYC 100")
  expect rows(tab, ".tables") == [
    "Elementary Statistics MTH 2 | Elm | Elective credit | 1 | 0",
    "Composition ENG 1 | Elm | ENGL 101 Composition | 1 | 0",
    "Introduction to Psychology PSY 1 | Elm | PSYC 100 General Psychology On trial | 1 | 0",
  ]
}

test "a student who took a course twice is counted once, and loses the first try" {
  again = "\n3,Cy,Engineering,Oak,MTH 9,Calculus I,Mathematics,5,A"
  tab = open_college(files: Sheets {
    ..small_sheets,
    transcripts: small_sheets.transcripts + again,
  })

  tab.click("Equivalences")
  expect rows(tab, ".tables")[0] == "Calculus I MTH 9 | Oak | MATH 151 Calculus I | 1 | 5"
}

test "each requirement shows how many of its major's students meet it" {
  tab = open_college()
  tab.click("Requirements")
  expect rows(tab, ".tables") == [
    "Any mathematics | Engineering | MATH 151 or STAT 200 | 2 of 2",
    "Calculus | Engineering | MATH 151 | 1 of 2",
    "Writing | Engineering | ENGL 101 | 0 of 2",
    "Free electives | Engineering | Any accepted courses, up to 2 credits | 1 of 2",
    "Foundations (1 of 2) | Psychology | PSYC 100 or STAT 200 | 0 of 1",
    "Foundations (2 of 2) | Psychology | PSYC 100 or STAT 200 | 0 of 1",
    "Writing | Psychology | ENGL 101 | 1 of 1",
    "Free electives | Psychology | Any accepted courses, up to 6 credits | 0 of 1",
  ]
  expect [1, 2, 3].map(row => bar_width(tab, "tr", row) else -1.0) == [100.0, 50.0, 0.0]
  choose(tab, "Engineering")
  choose(tab, "Oak")
  tab.click("Try Oak WRT 1 as ENGL 101")
  expect tab.texts(css(".reach")) == ["1 of 1", "1 of 1", "1 of 1", "0 of 1"]
}

test "a trial shows beside what its course already counts as, and only at its own college" {
  tab = open_college()
  store_trials(tab, [equivalence("Elm", "MTH 1", "PSYC 100")])
  tab.click("Equivalences")
  expect rows(tab, ".tables").filter(row => row.contains("MTH 1")) == [
    "Calculus I MTH 1 | Elm | MATH 151 Calculus I or PSYC 100 General Psychology On trial | 1 | 0",
    "Statistics MTH 1 | Oak | STAT 200 Statistics | 1 | 0",
  ]
  expect tab.attribute(css(".tables tbody tr:nth-child(2) .split-bar"), "aria-label")
    == "3 required, 0 elective, 0 surplus, 3 refused"
}

test "a degree with no elective room has no row for it" {
  requirements = small_sheets.requirements.replace("2,ELECTIVE", "0,ELECTIVE")
  tab = open_college(files: Sheets { ..small_sheets, requirements })
  tab.click("Requirements")
  expect rows(tab, ".tables").filter(row => row.starts_with("Free electives"))
    == ["Free electives | Psychology | Any accepted courses, up to 6 credits | 0 of 1"]
}
