// What a tooltip says has to be within reach.
import test_tabs { css }
import ./page_helpers { open_college, tip }

with test_tabs

test "a bar in the table of equivalences shows its tooltip, and a click on it still opens its row" {
  tab = open_college()
  tab.resize(1280, 1800)
  tab.click("Equivalences")
  bar = css(".tables tbody tr:nth-child(2) .split-bar")
  tab.point_at(bar, 4.0, 2.0)
  expect tip(tab) == ["3 required, 0 elective, 0 surplus, 3 refused"]
  tab.click(bar)
  expect tab.value("Their course") == "Elm · ENG 1 Composition"
}

test "the flow's +6 shows its tooltip on keyboard focus" {
  tab = open_college()
  tab.resize(1280, 1800)
  tab.click("Try Elm MTH 2 as STAT 200")
  tab.press_in(css(".source button", text: "Oak"), "tab")
  expect tab.is_focused(css(".change", text: "+6"))
  expect tip(tab) == ["Compared with the equivalences on file"]
}

test "nothing covers a tooltip in any row of any table, and no tooltip covers a row's link" {
  set_time_limit(120s)

  tab = open_college()
  tab.resize(each(1280, 390), 4000)
  for kind in ["Students", "Equivalences"] {
    tab.press_in(kind, "enter")
    for row in 1..=tab.count(css(".tables tbody tr")) {
      target = css(".tables tbody tr:nth-child({row}) [data-tip]")
      tab.point_at(target, tab.bounding_box(target).width / 2.0, 2.0)
      expect tip(tab) == [tab.attribute(target, "data-tip") else ""]
      tab.click(target)
      shown = tab.texts(css("dialog"))
      tab.press("escape")
      tab.press_in(css(".tables tbody tr:nth-child({row}) .row-link"), "enter")
      expect shown.size == 1 and tab.texts(css("dialog")) == shown
      tab.press("escape")
    }
  }
}

// The bars and ribbons are pictures, and would add dozens of stops for the Tab key.
test "everything with a tooltip takes the keyboard's focus, apart from pictures" {
  tab = open_college()
  tab.click("Try Elm MTH 2 as STAT 200")
  tab.click(each("Students", "Equivalences", "Requirements", "Files", "Ada"))
  expect tab.texts(css(`[data-tip]:not(button, [tabindex="0"], [role=img], svg *)`)) == []
}
