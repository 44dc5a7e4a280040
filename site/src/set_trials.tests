// Trials where sets are involved.
import test_tabs { BrowserTab, css }
import ./lab_college { lab_sheets_with, second_lecture }
import ./page_helpers { open_college, outcomes, pick, scores }

with test_tabs

const set = "BIO 1 + BIO 1L,BIOL 110"

fn propose_lab_as_methods(tab: BrowserTab) {
  tab.click("Try any equivalence")
  pick(tab, "Their course", "BIO 1L")
  pick(tab, "Would count as", "SCI 105")
}

fn downloaded_line(tab: BrowserTab) -> Text {
  tab.press_in("Download", "enter")
  tab.downloads()[0].text().lines()[1]
}

test "a trial that breaks up a set says what reopens, and its repeats are net" {
  tab = open_college(files: lab_sheets_with([set, "BIO 1,BIOL 100"]))
  propose_lab_as_methods(tab)
  ada = "Ada meets Science, meets Methods, but Biology reopens"
  expect tab.texts(css(".forecast :is(p, li)")) == [
    "It would spare 1 repeated course and recover 0 credits, for the 1 student who took it.",
    ada,
  ]
  tab.click("Try it")
  expect tab.texts(css(".trial .gains li")) == [ada]
  expect outcomes(tab) == ["7", "0", "0", "0"] and scores(tab) == ["1", "0", "3 of 6"]

  tab.click(css(".tables button", text: "Ada"))
  expect tab.texts(css(".checklist strong"))
    == ["Biology Reopened", "Science Repeat spared", "Methods Repeat spared"]
  tab.press("escape")

  tab.click("Stop trying Elm BIO 1L as SCI 105")
  expect outcomes(tab) == ["7", "0", "0", "0"] and scores(tab) == ["0", "0", "2 of 6"]
}

test "a trial may cost credit to meet more requirements, and says so" {
  on_file: List<Text> = ["BIO 1 + BIO 1L + BIO 2,BIOL 110", "BIO 1,BIOL 100"]
  tab = open_college(files: lab_sheets_with(on_file, [second_lecture]))
  expect outcomes(tab) == ["10", "0", "0", "0"] and scores(tab)[2] == "2 of 6"
  propose_lab_as_methods(tab)
  ada = "Ada meets Science, meets Methods, but Biology reopens and it costs 3 credits"
  expect tab.texts(css(".forecast :is(p, li)"))
    == ["It would spare 1 repeated course and cost 3 credits, for the 1 student who took it.", ada]
  tab.click("Try it")
  expect outcomes(tab) == ["7", "0", "3", "0"] and scores(tab) == ["1", "−3", "3 of 6"]
  expect tab.texts(css(".trial :is(.effect, li)"))
    == ["Spares 1 repeated course 1 student refitted · −3 credits recovered", ada]
  expect downloaded_line(tab) == "Elm,BIO 1L,SCI 105,Proposed,1,-3.00"
}
