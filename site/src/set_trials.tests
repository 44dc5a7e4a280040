// Trials where sets are involved.
import test_tabs { BrowserTab, css }
import ./files/sheets { Sheets }
import ./lab_college { lab_sheets, lab_sheets_with, second_lecture }
import ./page_helpers { download, drop, open_college, outcomes, pick, propose, scores }

with test_tabs

const set = "BIO 1 + BIO 1L,BIOL 110"

test "a trial that breaks up a set says what reopens, and its repeats are net" {
  tab = open_college(files: lab_sheets_with([set, "BIO 1,BIOL 100"]))
  propose(tab, ["BIO 1L"], "SCI 105")
  ada = "Ada meets Science, meets Methods, but Biology reopens"
  expect tab.texts(css(".forecast :is(p, li)")) == [
    "It would spare 1 repeated course and recover 0 credits, for the 1 student who took it.",
    ada,
  ]
  tab.click("Try it")
  expect tab.texts(css(".trial .gains li")) == [ada]
  expect outcomes(tab) == ["7", "0", "0", "0"] and scores(tab) == ["1", "0", "3 of 6"]

  tab.click(css(".tables button", text: "Ada"))
  expect tab.texts(css(".checklist strong"))
    == ["Biology Reopened", "Science Repeat spared", "Methods Repeat spared"]
  tab.press("escape")

  tab.click("Stop trying Elm BIO 1L as SCI 105")
  expect outcomes(tab) == ["7", "0", "0", "0"] and scores(tab) == ["0", "0", "2 of 6"]
}

test "a trial may cost credit to meet more requirements, and says so" {
  on_file: List<Text> = ["BIO 1 + BIO 1L + BIO 2,BIOL 110", "BIO 1,BIOL 100"]
  tab = open_college(files: lab_sheets_with(on_file, [second_lecture]))
  expect outcomes(tab) == ["10", "0", "0", "0"] and scores(tab)[2] == "2 of 6"
  propose(tab, ["BIO 1L"], "SCI 105")
  ada = "Ada meets Science, meets Methods, but Biology reopens and it costs 3 credits"
  expect tab.texts(css(".forecast :is(p, li)"))
    == ["It would spare 1 repeated course and cost 3 credits, for the 1 student who took it.", ada]
  tab.click("Try it")
  expect outcomes(tab) == ["7", "0", "3", "0"] and scores(tab) == ["1", "−3", "3 of 6"]
  expect tab.texts(css(".trial :is(.effect, li)"))
    == ["Spares 1 repeated course 1 student refitted · −3 credits recovered", ada]
  expect download(tab)[0] == "Elm,BIO 1L,SCI 105,Proposed,1,-3.00"
}

test "a set can be picked in the form, and a lab serves only one of its sets" {
  tab = open_college(files: lab_sheets_with([set], [second_lecture]))
  expect outcomes(tab) == ["4", "0", "0", "6"]
  propose(tab, ["BIO 1L", "BIO 2"], "BIOL 100")
  expect tab.texts(css(".forecast p")) == [
    "It would spare 0 repeated courses and recover 0 credits, for the 1 student who took the whole set.",
  ]
  tab.click("Try it")
  expect outcomes(tab) == ["4", "0", "3", "3"] and scores(tab) == ["0", "0", "1 of 6"]
  expect tab.texts(css(".trial .lines:first-child"))
    == ["Elm · BIO 1L + BIO 2 Biology I Lab + Biology II → BIOL 100 Life on Earth"]
  tab.click("Ada")
  expect tab.texts(css(".checklist .is-met strong")) == ["Biology"]
  tab.press("escape")

  tab.click("Equivalences")
  expect tab.count(css(".tables .badge")) == 2
  tab.click("Stop trying Elm BIO 1L + BIO 2 as BIOL 100")
  expect outcomes(tab) == ["4", "0", "0", "6"]
}

test "a set that's on file can't be tried in another order, or as an elective" {
  tab = open_college(files: lab_sheets)
  propose(tab, ["BIO 1L", "BIO 1"], each("BIOL 110", "elective"))
  expect tab.is_visible("It already counts as that, so nothing would change.")
  expect tab.is_disabled("Try it")
}

test "a set is offered only the other courses of its college, and no fifth" {
  files = lab_sheets_with([set], ["X 1,Any,Any,1,A", "X 2,Any,Any,1,A", "X 3,Any,Any,1,A"])
  transcripts = "{files.transcripts}\n2,Ben,Nursing,Oak,X 4,Any,Any,1,A"
  tab = open_college(files: Sheets { ..files, transcripts })
  tab.click("Try any equivalence")
  pick(tab, "Their course", "X 1")
  tab.type("Together with", "any")
  expect tab.texts(css(".proposal [role=option]")) == ["Elm · X 2 Any", "Elm · X 3 Any"]
  for course in ["X 2", "X 3", "BIO 1L"] { pick(tab, "Together with", course) }
  tab.type("Together with", "BIO")
  expect tab.texts(css(".proposal [role=option]")) == []
  tab.type("Together with", "")

  // With another college's course in the first field, Elm's are no longer in the set.
  pick(tab, "Their course", "X 4")
  pick(tab, "Would count as", "SCI 105")
  tab.click("Try it")
  expect download(tab)[0] == "Oak,X 4,SCI 105,Proposed,1,1.00"
}

test "a trial that was saved before there were sets still opens" {
  tab = open_college(files: lab_sheets)
  saved = `{"tried":[{"course":{"college":"Elm","code":"BIO 1"},"counts_as":"BIOL 100"}]}`
  tab.store(:local, "plan", saved)
  expect scores(tab) == ["1", "3", "2 of 6"]
}

fn open_with_gaps() -> BrowserTab { open_college(files: lab_sheets_with(["ART 1,ELECTIVE"])) }

test "a lecture is ranked alone and with its lab, and the set lasts through a reload and a download" {
  tab = open_with_gaps()
  expect tab.texts(css(".gap :is(.lines, .figures)")) == [
    "Elm · BIO 1 Biology I → BIOL 110 Biology I",
    "2 repeats · 6 credits lost",
    "Elm · BIO 1 + BIO 1L Biology I + Biology I Lab → BIOL 110 Biology I",
    "1 repeat · 4 credits lost",
  ]
  tab.click("Try Elm BIO 1 + BIO 1L as BIOL 110")
  tab.reload()
  expect outcomes(tab) == ["4", "0", "0", "3"] and scores(tab) == ["1", "4", "1 of 6"]
  expect tab.count(css(".gap")) == 0
  expect download(tab)[0] == "Elm,BIO 1 + BIO 1L,BIOL 110,Proposed,1,4.00"

  tab.press_in("Stop all", "enter")
  tab.press_in("Files", "enter")
  drop(tab, "proposed.csv", tab.downloads()[0].body)
  tab.click("Use these files")
  expect outcomes(tab) == ["4", "0", "0", "3"] and scores(tab) == ["0", "0", "1 of 6"]
}

test "a suggested set opens in the form, and is offered on a student's sheet" {
  tab = open_with_gaps()
  tab.click("Who would gain from Elm BIO 1 + BIO 1L as BIOL 110")
  expect tab.texts(css(".gains li")) == ["Ada meets Biology, recovers 4 credits"]
  tab.click(css(".gains button"))
  expect tab.texts(css(".remedy span")) == [
    "Met if Biology I counts as BIOL 110",
    "Met if Biology I + Biology I Lab counts as BIOL 110",
  ]
}

test "a set is ruled out apart from its lecture, and trying it in another order brings it back" {
  tab = open_with_gaps()
  tab.click("Rule out Elm BIO 1 + BIO 1L as BIOL 110")
  expect tab.texts(css(".gap small")) == ["Elm · BIO 1"]
  propose(tab, ["BIO 1L", "BIO 1"], "BIOL 110")
  tab.click("Try it")
  tab.click("Stop trying Elm BIO 1L + BIO 1 as BIOL 110")
  tab.click("Rule out Elm BIO 1 as BIOL 110")
  expect tab.texts(css(".gap small")) == ["Elm · BIO 1 + BIO 1L"]
}

test "a gap that would cost credit says so, in the ranking and on the sheet" {
  files = lab_sheets_with(
    ["BIO 1 + BIO 1L + BIO 2,BIOL 110", "BIO 1,BIOL 100"],
    [second_lecture, "X 1,Biology I,Biology,1,A"],
  )
  tab = open_college(files: files)
  expect tab.texts(css(".figures")) == ["1 repeat · would cost 3 credits"]
  tab.click("Ada")
  expect tab.texts(css(".remedy span"))
    == ["Met if Biology I counts as BIOL 110, but it costs 3 credits"]
}

test "Enter on a second course that matches nothing doesn't try the first alone" {
  tab = open_with_gaps()
  tab.click("Who would gain from Elm BIO 1 as BIOL 110")
  pick(tab, "Together with", "basket weaving")
  expect tab.count(css(".trial")) == 0 and tab.is_disabled("Try it")
  tab.type("Together with", "")
  tab.press("escape")
  tab.click("Try it")
  expect scores(tab) == ["2", "6", "2 of 6"]
}

test "punctuation in a lab's title doesn't hide it from the ranking" {
  title = each(
    "Biology I - Lab",
    "Biology I—Lab",
    "Biology I – Lab",
    "Biology I [Lab]",
    "Biology I; Lab",
    "Biology I Lab*",
  )
  transcripts = lab_sheets.transcripts.replace("Biology I Lab", title).lines()[..3].join("\n")
  tab = open_college(files: Sheets { ..lab_sheets_with([]), transcripts })
  expect tab.texts(css(".gap :is(.lines, .figures)")) == [
    "Elm · BIO 1 + BIO 1L Biology I + {title} → BIOL 110 Biology I",
    "1 repeat · 4 credits lost",
    "Elm · BIO 1 Biology I → BIOL 110 Biology I",
    "1 repeat · 3 credits lost",
  ]
}
