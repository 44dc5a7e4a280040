import test_tabs { BrowserTab, css }
import ./english_college { elm, english_sheets, oak }
import ./page_helpers { open_college }

with test_tabs

fn ranked(tab: BrowserTab) -> List<Text> { tab.texts(css(".gap :is(small, .figures)")) }

test "a gap that's brought back is measured on top of the trials that began while it was out" {
  tab = open_college(files: english_sheets([elm, oak], []))
  at_first: List<Text> = [
    "Oak · WRI 10",
    "1 repeat · 4 credits lost",
    "Elm · ENG 1",
    "1 repeat · 3 credits lost",
  ]
  expect ranked(tab) == at_first
  tab.press_in("Rule out Oak WRI 10 as ENGL 101", "enter")
  tab.press_in("Try Elm ENG 1 as ENGL 101", "enter")
  expect ranked(tab) == []
  if each(false, true) { tab.reload() }
  tab.press_in("Bring back 1 ruled out", "enter")
  expect ranked(tab) == ["Oak · WRI 10", "0 repeats · 1 credit lost"]
  tab.press_in("Stop trying Elm ENG 1 as ENGL 101", "enter")
  expect ranked(tab) == at_first
}
