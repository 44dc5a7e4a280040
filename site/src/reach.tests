// What a tooltip says has to be within reach.
import test_tabs { css }
import ./page_helpers { open_college, tip }

with test_tabs

test "a bar in the table of equivalences shows its tooltip, and a click on it still opens its row" {
  tab = open_college()
  tab.resize(1280, 1800)
  tab.click("Equivalences")
  bar = css(".tables tbody tr:nth-child(2) .split-bar")
  tab.point_at(bar, 4.0, 2.0)
  expect tip(tab) == ["3 required, 0 elective, 0 surplus, 3 refused"]
  tab.click(bar)
  expect tab.value("Their course") == "Elm · ENG 1 Composition"
}

test "the flow's +6 shows its tooltip on keyboard focus" {
  tab = open_college()
  tab.resize(1280, 1800)
  tab.click("Try Elm MTH 2 as STAT 200")
  tab.press_in(css(".source button", text: "Oak"), "tab")
  expect tab.is_focused(css(".change", text: "+6"))
  expect tip(tab) == ["Compared with the equivalences on file"]
}
