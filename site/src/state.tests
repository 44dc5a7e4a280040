import test_tabs { BrowserTab, css }
import ./builders { equivalence }
import ./english_college { elm, english_sheets, lab, oak }
import ./page_helpers { download, drop, open_college, outcomes }

with test_tabs

// Every button that changes the plan.
table Button | selector: Str {
  try_gap    | ".gap:first-child [aria-label^=Try]"
  rule_out   | ".gap:first-child [aria-label^=Rule]"
  bring_back | ".ranking > button"
  stop_one   | ".trial:first-child [aria-label^=Stop]"
  stop_all   | ".trials header button:nth-of-type(2)"
}

// The small college lacks one of their courses, or has them on file, so the page doesn't show them.
const for_other_files = Plan {
  tried: [equivalence("Ash", "MTH 2", "STAT 200"), equivalence("Elm", "MTH 1", "MATH 151")],
  ruled_out: [equivalence("Elm", "MTH 2", "STAT 999"), equivalence("Oak", "MTH 1", "STAT 200")],
}

fn press_in_turn(tab: BrowserTab, buttons: [Button]) {
  tab.store(:local, "plan", json.encode(for_other_files))
  for button in buttons {
    if tab.count(css(button.selector)) == 0 { continue }
    tab.press_in(css(button.selector), "enter")
    saved = json.decode<Plan>(tab.stored(:local, "plan") else "")
    expect saved.tried.filter(it => for_other_files.tried.has(it)) == for_other_files.tried
    expect saved.ruled_out.filter(it => for_other_files.ruled_out.has(it))
      == for_other_files.ruled_out
  }
}

test "no button changes a decision that was made for other files" {
  set_time_limit(120s)

  tab = open_college()
  first = each(Button.all)
  for second in Button.all {
    for third in Button.all { press_in_turn(tab, [first, second, third]) }
  }
}

test "saved files with a blank in a set take trials, but can't be chosen again until they're mended" {
  kept = english_sheets([elm, lab("1"), oak], ["Elm,ENG 1 + ENG 1L + ,ENGL 101"])
  problem = "Equivalences, line 2: a course in the set is blank."
  tab = open_college(files: kept)
  expect outcomes(tab) == ["0", "0", "0", "8"]
  expect tab.texts(css(".page > .alert")) == ["Your files need mending. {problem}"]
  tab.click("Try Oak WRI 10 as ENGL 101")
  expect outcomes(tab) == ["4", "0", "0", "4"]
  expect download(tab) == [
    "Oak,WRI 10,ENGL 101,Proposed,1,4.00",
    `"Elm","ENG 1 + ENG 1L + ","ENGL 101","On file","",""`,
  ]

  tab.click("Files")
  drop(tab, "transcripts.csv", kept.transcripts)
  expect tab.texts(css(".findings")) == [problem] and tab.is_disabled("Use these files")
}
