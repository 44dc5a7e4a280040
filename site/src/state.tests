import test_tabs { BrowserTab, css }
import ./builders { equivalence }
import ./page_helpers { open_college }

with test_tabs

// Every button that changes the plan.
table Button | selector: Str {
  try_gap    | ".gap:first-child [aria-label^=Try]"
  rule_out   | ".gap:first-child [aria-label^=Rule]"
  bring_back | ".ranking > button"
  stop_one   | ".trial:first-child [aria-label^=Stop]"
  stop_all   | ".trials header button:nth-of-type(2)"
}

// The small college lacks one of their courses, or has them on file, so the page doesn't show them.
const for_other_files = Plan {
  tried: [equivalence("Ash", "MTH 2", "STAT 200"), equivalence("Elm", "MTH 1", "MATH 151")],
  ruled_out: [equivalence("Elm", "MTH 2", "STAT 999"), equivalence("Oak", "MTH 1", "STAT 200")],
}

fn press_in_turn(tab: BrowserTab, buttons: [Button]) {
  tab.store(:local, "plan", json.encode(for_other_files))
  for button in buttons {
    if tab.count(css(button.selector)) == 0 { continue }
    tab.press_in(css(button.selector), "enter")
    saved = json.decode<Plan>(tab.stored(:local, "plan") else "")
    expect saved.tried.filter(it => for_other_files.tried.has(it)) == for_other_files.tried
    expect saved.ruled_out.filter(it => for_other_files.ruled_out.has(it))
      == for_other_files.ruled_out
  }
}

test "no button changes a decision that was made for other files" {
  set_time_limit(120s)

  tab = open_college()
  first = each(Button.all)
  for second in Button.all {
    for third in Button.all { press_in_turn(tab, [first, second, third]) }
  }
}
