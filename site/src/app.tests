import test_tabs { css, open_tab }
import ./files/reading
import ./files/sheets { Sheet, Sheets }
import ./page_helpers { download, open_college, outcomes, scores }
import ./rules/awards { is_set }
import ./rules/cohort { Cohort }
import ./sample/sample
import ./small_college { small_sheets }

with test_tabs

test "the page opens on the sample" {
  tab = open_tab("/")
  expect tab.has_text(css(".headline"), "240 students brought")
}

test "the sample's first gap does what README.md's example says" {
  tab = open_tab("/")
  expect tab.has_text(css(".headline"), "240 students brought 12,695 credits.")
  expect outcomes(tab) == ["7,713", "1,929", "988", "2,065"] and scores(tab)[2] == "2,370 of 3,966"
  expect tab.texts(css(".gap:first-child :is(small, .figures)"))
    == ["Harbor City · ENG 1010", "35 repeats · 67 credits lost"]
  tab.click("Try Harbor City ENG 1010 as ENGL 101")
  expect outcomes(tab) == ["7,818", "1,891", "921", "2,065"]
  expect scores(tab) == ["35", "67", "2,405 of 3,966"]
  expect download(tab)[0] == "Harbor City,ENG 1010,ENGL 101,Proposed,35,67.00"
}

test "the sample has lectures with labs that are on file, missing and half taken" {
  records = reading.read(sample.sheets())
  cohort = Cohort(records)
  expect cohort.audits.any(audit => audit.fit.any(pairing => is_set(pairing.award.lines)))
  expect cohort.cases.any(case => {
    List
      .filled_by(case.transcript.size, at => case.refusal(at, cohort.equivalences))
      .any(refusal => refusal is some(:incomplete))
  })

  expect open_tab("/").texts(css(".gap small")).any(name => name.contains(" + "))
}

test "the summary and the flow follow credit from earned to useful" {
  tab = open_college()
  expect tab.texts(css(".summary p")) == [
    "3 students brought 35.5 credits. 15.5 won't count toward a degree.",
    "That's 44% lost, or 5.17 credits a student: 12 refused, and 3.5 accepted with nowhere to go.",
  ]
  expect tab.texts(css(".source")) == ["Elm", "Oak"]
  expect tab.texts(css(".stage")) == ["Earned 35.5", "Accepted 23.5", "Useful 20"]
  expect tab.texts(css(".outcome"))
    == ["Required 15 42%", "Elective 5 14%", "Surplus 3.5 10%", "Refused 12 34%"]
  tab.click("By major")
  expect tab.texts(css(".source")) == ["Engineering", "Psychology"]
}

test "refused credit leaves the bottom of the trunk, before the rest is accepted" {
  // The trunk runs from 15 to 73, and 12 of its 35.5 credits come to 19.61 of that.
  expect open_college().attribute(css(`[data-tip="Refused: 12 credits"]`), "d")
    == "M28 53.39 H28 C40 53.39 40 77.39 52 77.39 H100 V97.00 H52 C40 97.00 40 73.00 28 73.00 H28 Z"
}

test "a college with no students says so" {
  tab = open_college(files: Sheets { ..small_sheets, transcripts: Sheet.transcripts.header })
  expect tab.is_visible("There are no credits to follow here.")
}

test "saved files that can't be read give way to the sample" {
  tab = open_college(files: Sheets { ..small_sheets, catalog: "" })
  expect tab.is_visible("Larkfield University, a made-up sample")
}

test "the page and its dialogs fit a phone" {
  tab = open_college()
  tab.resize(360, 740)
  tab.click("Try Elm MTH 2 as STAT 200")
  for name in ["Equivalences", "Requirements", "Students"] {
    tab.click(name)
    expect not tab.overflows_horizontally(css("html"))
  }

  for name in ["Files", "Try any equivalence", "Ada"] {
    tab.click(name)
    expect not tab.overflows_horizontally(css("dialog"))
    tab.press("escape")
  }
}

test "clicking and typing at random never breaks the page" {
  set_time_limit(120s)
  open_college().run_random_steps(80)
}
