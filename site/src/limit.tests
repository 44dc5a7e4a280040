// A student may have 12 complete sets, and no more.
import test_tabs { css }
import ./builders { at_elm }
import ./files/sheets { Sheets }
import ./lab_college { lab_sheets, lab_sheets_with }
import ./page_helpers { drop, open_college, propose, scores, store_trials }

with test_tabs

const too_many = "Ada (student 1) would have more than 12 complete sets"

// Ada has this many complete sets, each with two lines, and one more that's incomplete.
fn with_sets(count: Int) -> Sheets {
  lines = List.filled_by(count, at => "X + Y {at},ELECTIVE\nElm,Y {at} + X,ELECTIVE")
  taken = List.filled_by(13, at => "Y {at},Any,Any,1,A")
  lab_sheets_with(["X + LOW,ELECTIVE"] + lines, taken + ["X,Any,Any,1,A", "LOW,Any,Any,1,D"])
}

test "files are refused at a student's thirteenth complete set, and not before" {
  tab = open_college(files: lab_sheets)
  tab.click("Files")
  drop(tab, "transcripts.csv", with_sets(12).transcripts)
  drop(tab, "twelve.csv", with_sets(12).equivalences)
  expect tab.texts(css(".findings")) == ["The files agree, and have 2 students."]
  drop(tab, "thirteen.csv", with_sets(13).equivalences)
  expect tab.texts(css(".findings")) == ["Equivalences, line 27: with this set, {too_many}."]
  expect tab.is_disabled("Use these files")
}

test "a twelfth set can be tried" {
  tab = open_college(files: with_sets(11))
  tab.click("Try Elm BIO 1 + BIO 1L as BIOL 110")
  expect scores(tab) == ["1", "4", "1 of 6"]
}

test "a thirteenth can't be, from the ranking or from a sheet, and the form says why" {
  tab = open_college(files: with_sets(12))
  list = each(".ranking", ".student")
  if list == ".student" { tab.click("Ada") }
  tab.click(css("{list} [aria-label='Try Elm BIO 1 + BIO 1L as BIOL 110']"))
  expect tab.texts(css(".forecast")) == ["It can't be tried, since {too_many}."]
  expect tab.is_disabled("Try it") and tab.stored(:local, "plan") is none
}

test "at the limit, a lone course, another line for a set or an incomplete set can be tried" {
  tab = open_college(files: with_sets(12))
  (partner, spared) = each(("", "1"), ("Y 3", "1"), ("LOW", "0"))
  propose(tab, if partner == "" { ["Elm · X Any"] } else { ["Elm · X Any", partner] }, "SCI 105")
  tab.click("Try it")
  expect tab.count(css(".trial")) == 1 and scores(tab)[0] == spared
}

test "a saved trial that would pass the limit is held back, says why, and can be forgotten" {
  tab = open_college(files: with_sets(11))
  tried = [
    at_elm(["BIO 1", "X"], "BIOL 100"),
    at_elm(["BIO 1L", "Y 0"], "SCI 105"),
    at_elm(["Y 1"], "BIOL 110"),
  ]
  store_trials(tab, tried)
  expect scores(tab)[2] == "2 of 6" and tab.count(css(".trial")) == 2
  expect tab.texts(css(".held-back span"))
    == ["Elm BIO 1L + Y 0 as SCI 105 isn't being tried, since {too_many}."]

  (button, left) = each(("Forget Elm BIO 1L + Y 0 as SCI 105", 2), ("Stop all", 0))
  tab.click(button)
  expect tab.count(css(".held-back")) == 0 and tab.count(css(".trial")) == left
}
