import test_tabs { BrowserTab, css }
import ../builders { with_lines }
import ../files/sheets { Sheets }
import ../one_student { ada_sheets }
import ../page_helpers { choose, open_college, outcomes, rows, scores, store_files }
import ../small_college { small_sheets }

with test_tabs

test "a student's sheet says what became of each course, whatever the focus" {
  tab = open_college()
  choose(tab, "Arts")
  tab.click("Ada")
  expect tab.texts(css(".student hgroup p")) == ["1 · Engineering · Elm"]
  expect tab.texts(css(".totals dd")) == ["12.5", "4", "2 of 2 allowed", "3.5", "3"]
  expect rows(tab, ".transcript") == [
    "Calculus I Elm MTH 1 | A | 4 | Required Any mathematics",
    "Elementary Statistics Elm MTH 2 | B | 3 | 2 Elective 1 Surplus No elective room left",
    "Composition Elm ENG 1 | D | 3 | Refused Grade below C",
    "Pottery Elm ART 1 | B | 2.5 | Surplus No elective room left",
  ]
  tab.press("escape")
  expect tab.count(css(".student")) == 0
}

test "an open requirement offers the gap that would meet it, and the flexible course moves over" {
  tab = open_college()
  tab.click("Ada")
  expect tab.texts(css(".checklist :is(h3, li)")) == [
    "Requirements 1 of 3 met",
    "Any mathematics Met by Calculus I, as MATH 151",
    "Calculus Needs MATH 151 Met if Elementary Statistics counts as STAT 200 Try",
    "Writing Needs ENGL 101",
  ]
  tab.click(css(".remedy button"))
  expect tab.texts(css(".checklist :is(h3, li)")) == [
    "Requirements 2 of 3 met",
    "Any mathematics Met by Elementary Statistics, as STAT 200",
    "Calculus Repeat spared Met by Calculus I, as MATH 151",
    "Writing Needs ENGL 101",
  ]
  expect tab.texts(css(".totals dd")) == ["12.5", "7", "2 of 2 allowed", "0.5", "3"]
  expect tab.texts(css(".transcript td:last-child")) == [
    "Required Calculus",
    "Required Any mathematics",
    "Refused Grade below C",
    "2 Elective 0.5 Surplus No elective room left",
  ]
}

test "each student gets their own sheet" {
  tab = open_college()
  tab.click("Ada")
  tab.click("Close")
  tab.click("Ben")
  expect rows(tab, ".transcript") == [
    "Elementary Statistics Elm MTH 2 | B | 3 | Elective Not on file as one of ours",
    "Composition Elm ENG 1 | A | 3 | Required Writing",
    "Introduction to Psychology Elm PSY 1 | B | 4 | Refused No equivalence on file",
  ]
}

test "a course that counts as one of ours is an elective if the degree has no place for that" {
  equivalences = small_sheets.equivalences.replace("MTH 2,ELECTIVE", "MTH 2,MATH 151")
  tab = open_college(files: Sheets { ..small_sheets, equivalences })
  tab.click("Ben")
  expect rows(tab, ".transcript")[0].ends_with("| Elective Not needed as MATH 151")
}

test "the sheet stays with its student when another tab opens other files" {
  tab = open_college()
  tab.click("Cy")
  others = small_sheets.transcripts.lines().filter(line => not line.contains("Ada"))
  store_files(tab, Sheets { ..small_sheets, transcripts: others.join("\n") })
  expect tab.texts(css(".totals dd")) == ["13", "8", "0 of 2 allowed", "0", "5"]
}

test "a later student's sheet has their own degree, gaps and trials, whatever the focus" {
  tab = open_college()
  choose(tab, "English")
  tab.click("Ben")
  tab.click(css(`.student li:first-child [aria-label="Try Elm PSY 1 as PSYC 100"]`))
  expect tab.texts(css(".checklist :is(h3, li)")) == [
    "Requirements 2 of 3 met",
    "Foundations (1 of 2) Repeat spared Met by Introduction to Psychology, as PSYC 100",
    "Foundations (2 of 2) Needs PSYC 100 or STAT 200 Met if Elementary Statistics counts as STAT 200 Try",
    "Writing Met by Composition, as ENGL 101",
  ]
  expect rows(tab, ".transcript")[2].ends_with("| Required Foundations (1 of 2)")
  expect tab.attribute(css(".student .split-bar"), "aria-label")
    == "7 required, 3 elective, 0 surplus, 0 refused"
}

// Each retake is the credits and the grade of another line for Ada's calculus.
fn open_with_retakes(retakes: [Text]) -> BrowserTab {
  lines = retakes.map(retake => "1,Ada,Biology,Elm,MTH 1,Calculus I,Math,{retake}")
  open_college(files: Sheets {
    ..ada_sheets,
    transcripts: with_lines(ada_sheets.transcripts, lines),
  })
}

test "passing a course again for no credits doesn't cost the credits of the first pass" {
  tab = open_with_retakes(["0,A"])
  expect outcomes(tab) == ["5", "0", "0", "3"] and scores(tab)[2] == "1 of 2"
  tab.click("Ada")
  expect rows(tab, ".transcript")[2] == "Calculus I Elm MTH 1 | A | 0 | Taken more than once"
}

test "of passes with equal credits the last is accepted, and a low grade doesn't displace it" {
  tab = open_with_retakes(["5,A", "6,D"])
  expect outcomes(tab) == ["5", "0", "0", "14"]
  tab.click("Ada")
  expect rows(tab, ".transcript") == [
    "Calculus I Elm MTH 1 | B | 5 | Refused Taken more than once",
    "Composition Elm ENG 1 | A | 3 | Refused No equivalence on file",
    "Calculus I Elm MTH 1 | A | 5 | Required Calculus",
    "Calculus I Elm MTH 1 | D | 6 | Refused Grade below C",
  ]
}
