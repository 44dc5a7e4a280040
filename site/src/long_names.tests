// Real colleges have long names, which may differ only at the end.
import random { Rng }
import test_tabs { BrowserTab, css, open_blank_tab, role }
import ./builders { equivalence, file_of, with_lines }
import ./files/sheets { Sheets }
import ./one_student { ada_sheets }
import ./page_helpers { open_college, store_files, store_trials, tip }

with test_tabs

const annandale = "Northern Virginia Community College at Annandale"
const alexandria = "Northern Virginia Community College at Alexandria"

// Whether none of the name is cut off, at its side or below.
fn is_whole(tab: BrowserTab, name: Str) -> Bool {
  label = css(".source button", text: name)
  if tab.overflows_horizontally(label) { return false }
  (frame, text) = (tab.bounding_box(label), tab.bounding_box(css(".source bdi", text: name)))
  text.width <= frame.width + 1.0 and text.y + text.height <= frame.y + frame.height + 2.0
}

test "two campuses of one college can be told apart, in the list and in the flow" {
  tab = open_college(files: Sheets {
    ..ada_sheets,
    equivalences: ada_sheets.equivalences.replace("Elm", annandale),
    transcripts: ada_sheets.transcripts
      .replace("Elm,MTH", "{annandale},MTH")
      .replace("Elm,ENG", "{alexandria},ENG"),
  })

  tab.resize(each(1280, 390), 800)
  expect tab.texts(css(".facet-college .name")) == [alexandria, annandale]
  expect not tab.overflows_horizontally(css(".facet-college .name"))
  expect is_whole(tab, annandale) and is_whole(tab, alexandria)
  expect not tab.overflows_horizontally(css("html"))
}

const words: List<Text> = [
  "Elm", "of", "Northern", "Virginia", "Community", "College", "Institute", "WWW",
  "Llanfairpwllgwyngyllgogerychwyrndrobwll",
]

// Ada's college and up to 14 more, with names short or long, and bands from a hairline to nearly
// all.
fn drawn_sheets(edit rng: Rng) -> Sheets {
  var taken = List<Text>(), on_file = List<Text>()
  for at in 0..rng.between(1, 14) {
    name = "{rng.sample(words, rng.between(1, 8)).join(" ")} {at}"
    (count, credits) =
      [(1, "0.01"), (1, "30"), (1, "300"), (1, "999.99"), (150, "999.99")][rng.below(5)]
    for student in 0..count {
      taken.push("S{student},Any,Biology,{name},MTH 1,Calculus I,Math,{credits},A")
    }

    if rng.chance(0.5) { on_file.push("{name},MTH 1,MATH 101") }
  }

  Sheets {
    ..ada_sheets,
    transcripts: with_lines(ada_sheets.transcripts, taken),
    equivalences: file_of(:equivalences, on_file),
  }
}

fn check_labels(tab: BrowserTab) {
  expect not tab.overflows_horizontally(css("html"))
  expect not tab.overflows_horizontally(css(".choice .name"))
  labels = tab.bounding_boxes(css(".chart .label"))
  for at, label in labels { expect not labels[..at].any(other => other.overlaps(label)) }
  for change in tab.bounding_boxes(css(".change")) {
    expect not tab.bounding_boxes(css(".stage .label")).any(label => label.overlaps(change))
  }

  bands = tab.bounding_boxes(css(".source"))
  for at, name in tab.texts(css(".source")) {
    if is_whole(tab, name) { continue }
    expect tab.bounding_box(css(".source bdi", text: name)).height > bands[at].height
    expect tab.attribute(css(".source button", text: name), "data-tip") == name
  }
}

test "labels never overlap, and a name is cut short only if its band has no room for it" {
  set_time_limit(120s)

  seed = each(0..4)
  var rng = random.new(seed)
  tab = open_blank_tab()
  if seed % 2 == 1 { tab.add_touch_screen() }
  store_trials(tab, [equivalence("Elm", "ENG 1", "ENGL 101")])
  tab.set_reduced_motion(true)
  tab.visit("/")
  for _ in 0..4 {
    store_files(tab, drawn_sheets(edit rng))
    for width in [1280, 840, 580, 390, 360] {
      tab.resize(width, 800)
      check_labels(tab)
    }
  }
}

test "a name that's cut short is shown whole on hover, and on keyboard focus" {
  others = "\n1,Ada,Biology,{annandale},ART 1,Art,Arts,0.1,A"
  tab = open_college(files: Sheets { ..ada_sheets, transcripts: ada_sheets.transcripts + others })
  tab.resize(each(1280, 390), 1600)
  expect not is_whole(tab, annandale)
  tab.press_in(css(".source button", text: "Elm"), "tab")
  expect tip(tab) == [annandale]
  tab.press("escape")
  expect tip(tab) == []
  tab.hover(css(".source button", text: annandale))
  expect tip(tab) == [annandale] and not tab.overflows_horizontally(role(:tooltip))

  // The name is then in the button that lets it go, too.
  tab.click(css(".source button", text: annandale))
  expect not tab.overflows_horizontally(css("html, .chips, .chips button"))
}
