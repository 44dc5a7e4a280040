// Every dialog's buttons come wholly into view, in any window from 360 by 400 pixels up.
import test_tabs { BrowserTab, css, open_tab, wait }

with test_tabs

fn scroll_dialog(tab: BrowserTab, down: F64) {
  tab.scroll_by(css("dialog"), 0.0, down)
  wait(1s)
}

test "the form's buttons are in view once it's scrolled to its end, on a laptop or a phone" {
  (width, height) = each((1366, 650), (390, 700), (360, 400))
  tab = open_tab("/")
  tab.resize(width, height)
  tab.click(css(".gap:first-child .name"))
  scroll_dialog(tab, 9999.0)
  expect tab.texts(css(".proposal footer button")) == ["Cancel", "Try it"]
  for button in tab.bounding_boxes(css(".proposal footer button")) {
    expect 0.0 <= button.y and button.y + button.height <= F64(height)
  }
}
