import json
import test_tabs { BrowserTab, css, open_blank_tab, role, wait }
import ./files/sheets { Sheets }
import ./rules/equivalences { Equivalence }
import ./rules/plan { Plan }
import ./small_college { small_sheets }

pub fn open_college(files: Sheets = small_sheets) -> BrowserTab {
  tab = open_blank_tab()
  store_files(tab, files)
  tab.visit("/")
  tab
}

pub fn store_files(tab: BrowserTab, files: Sheets?) {
  tab.store(:local, "opened", "\{\"sheets\":{json.encode(files)}}")
}

pub fn store_trials(tab: BrowserTab, tried: [Equivalence]) {
  tab.store(:local, "plan", json.encode(Plan { tried }))
}

pub fn choose(tab: BrowserTab, name: Str) { tab.click(css(".choice .name", text: name)) }

// The dialog for files has to be open.
pub fn drop(tab: BrowserTab, name: Str, bytes: [u8]) {
  tab.add_file(name, "text/csv", bytes)
  tab.drop_files(css(".drop-zone"), [name])
}

// Types in one of the fields of "Try any equivalence", and takes the first choice that's offered.
pub fn pick(tab: BrowserTab, field: Str, words: Str) {
  tab.type(field, words)
  tab.press("enter")
}

// Fills in that form, for a course or a set.
pub fn propose(tab: BrowserTab, theirs: [Text], ours: Str) {
  tab.click("Try any equivalence")
  pick(tab, "Their course", theirs[0])
  for course in theirs[1..] { pick(tab, "Together with", course) }
  pick(tab, "Would count as", ours)
}

// Downloads the trials, and returns the lines below the header.
pub fn download(tab: BrowserTab) -> List<Text> {
  tab.press_in("Download", "enter")
  tab.downloads()[0].text().lines()[1..].map(line => Text(line))
}

// What a student's sheet says in the last column of the transcript.
pub fn fates(tab: BrowserTab, student: Str) -> List<Text> {
  on_sheet(tab, student, ".transcript td:last-child")
}

// What it says of each requirement.
pub fn checklist(tab: BrowserTab, student: Str) -> List<Text> {
  on_sheet(tab, student, ".checklist li")
}

fn on_sheet(tab: BrowserTab, student: Str, selector: Str) -> List<Text> {
  tab.press_in(css(".tables button", text: student), "enter")
  found = tab.texts(css(selector))
  tab.press("escape")
  found
}

// The repeats spared, the credits recovered and the requirements met.
pub fn scores(tab: BrowserTab) -> List<Text> { tab.texts(css(".scores dd")) }

// The required, elective, surplus and refused credits that the flow ends in.
pub fn outcomes(tab: BrowserTab) -> List<Text> { tab.texts(css(".outcome b")) }

// The tooltip that shows once the pointer or the focus has rested.
pub fn tip(tab: BrowserTab) -> List<Text> {
  wait(1s)
  tab.texts(role(:tooltip))
}

// The width of the bar in the `row`th item that matches, as a percentage.
pub fn bar_width(tab: BrowserTab, item: Str, row: Int) -> F64? {
  percentage(tab, "{item}:nth-child({row}) .track span", "width")
}

// One property of an element's own style.
pub fn percentage(tab: BrowserTab, selector: Str, property: Str) -> F64? {
  style = try tab.attribute(css(selector), "style")
  value = try style.cut_text("{property}:").1
  value.cut('%').0.trim().to_float()
}

// The cells of each row of the table inside `within`, with a bar between them.
pub fn rows(tab: BrowserTab, within: Str) -> List<Text> {
  List.filled_by(tab.count(css("{within} tbody tr")), at => {
    cells = tab.texts(css("{within} tbody tr:nth-child({at + 1}) :is(td, th)"))
    cells.filter(cell => not cell.is_blank()).join(" | ")
  })
}
