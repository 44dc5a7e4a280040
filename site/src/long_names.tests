// Real colleges have long names, which may differ only at the end.
import test_tabs { BrowserTab, css }
import ./files/sheets { Sheets }
import ./one_student { ada_sheets }
import ./page_helpers { open_college }

with test_tabs

const annandale = "Northern Virginia Community College at Annandale"
const alexandria = "Northern Virginia Community College at Alexandria"

// Whether none of the name is cut off, at its side or below.
fn is_whole(tab: BrowserTab, name: Str) -> Bool {
  label = css(".source button", text: name)
  if tab.overflows_horizontally(label) { return false }
  (frame, words) = (tab.bounding_box(label), tab.bounding_box(css(".source bdi", text: name)))
  words.width <= frame.width + 1.0 and words.y + words.height <= frame.y + frame.height + 2.0
}

test "two campuses of one college can be told apart, in the list and in the flow" {
  tab = open_college(files: Sheets {
    ..ada_sheets,
    equivalences: ada_sheets.equivalences.replace("Elm", annandale),
    transcripts: ada_sheets.transcripts
      .replace("Elm,MTH", "{annandale},MTH")
      .replace("Elm,ENG", "{alexandria},ENG"),
  })

  tab.resize(each(1280, 390), 800)
  expect tab.texts(css(".facet-college .name")) == [alexandria, annandale]
  expect not tab.overflows_horizontally(css(".facet-college .name"))
  expect is_whole(tab, annandale) and is_whole(tab, alexandria)
  expect not tab.overflows_horizontally(css("html"))
}
