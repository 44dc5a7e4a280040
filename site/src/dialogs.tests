// Every dialog's buttons come wholly into view, in any window from 360 by 400 pixels up.
import test_tabs { BoundingBox, BrowserTab, css, open_tab, wait }
import ./builders { with_lines }
import ./files/sheets { Sheets }
import ./page_helpers { drop, open_college }
import ./small_college { small_sheets }

with test_tabs

fn scroll_dialog(tab: BrowserTab, down: F64) {
  tab.scroll_by(css("dialog"), 0.0, down)
  wait(1s)
}

test "the form's buttons are in view once it's scrolled to its end, on a laptop or a phone" {
  set_time_limit(120s)

  (width, height) = each((1366, 650), (390, 700), (360, 400))
  tab = open_tab("/")
  tab.resize(width, height)
  tab.click(css(".gap:first-child .name"))
  scroll_dialog(tab, 9999.0)
  expect tab.texts(css(".proposal footer button")) == ["Cancel", "Try it"]
  for button in tab.bounding_boxes(css(".proposal footer button")) {
    expect 0.0 <= button.y and button.y + button.height <= F64(height)
  }
}

fn is_within(inner: BoundingBox, outer: BoundingBox) -> Bool {
  outer.x <= inner.x
    and outer.y <= inner.y
    and inner.x + inner.width <= outer.x + outer.width
    and inner.y + inner.height <= outer.y + outer.height
}

// Names that can't be broken at a space, and a gap with enough students to fill the forecast.
fn crowded_sheets() -> Sheets {
  long = "Llanfairpwllgwyngyllgogerychwyrndrobwllllantysiliogogogoch"
  others = List.filled_by(20, at => "S{at},{long},Psychology,{long},X 1,Statistics,Mathematics,3,A")
  Sheets { ..small_sheets, transcripts: with_lines(small_sheets.transcripts, others) }
}

// Scrolling can't show any part of a dialog that's outside the window, or that's wider than it is.
test "every dialog lies within the window, and its first and last buttons can be scrolled to" {
  set_time_limit(120s)

  tab = open_college(files: crowded_sheets())
  opener = each(
    ".masthead button",
    ".gap:first-child .name",
    ".trials header button:last-child",
    ".tables tbody tr:first-child .row-link",
    ".tables tbody tr:last-child .row-link",
  )
  tab.press_in(css(opener), "enter")
  if opener == ".masthead button" {
    drop(tab, "{"x".repeat(80)}.csv", crowded_sheets().transcripts)
  }

  for (width, height) in [
    (360, 400), (360, 560), (390, 700), (740, 400), (1366, 650), (1280, 900),
  ] {
    tab.resize(width, height)
    scroll_dialog(tab, -9999.0)
    frame = tab.bounding_box(css("dialog"))
    expect is_within(frame, BoundingBox { x: 0.0, y: 0.0, width: F64(width), height: F64(height) })
    expect is_within(tab.bounding_box("Close"), frame)
    expect not tab.overflows_horizontally(css("dialog"))

    scroll_dialog(tab, 9999.0)
    if tab.count(css("dialog footer")) == 0 { continue }
    for button in tab.bounding_boxes(css("dialog footer button")) {
      expect is_within(button, frame)
    }
  }
}
