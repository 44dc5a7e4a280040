import test_tabs { BrowserTab, css, open_tab }
import ../files/sheets { Sheet }
import ../one_student { ada_sheets }
import ../page_helpers { choose, drop, open_college, outcomes, scores }
import ../small_college { small_sheets }

with test_tabs

fn findings(tab: BrowserTab) -> List<Text> { tab.texts(css(".findings p")) }

const welding_accepted = "{small_sheets.equivalences}\nOak,WLD 1,ELECTIVE"

test "four files, under any names, take the sample's place until they're forgotten" {
  tab = open_tab("/")
  choose(tab, "Nursing")
  tab.click("Files")
  for at, sheet in Sheet.all {
    tab.add_file("{at}.csv", "text/csv", small_sheets.text_of(sheet).bytes)
  }

  tab.drop_files(css(".drop-zone"), ["3.csv", "1.csv", "0.csv", "2.csv"])
  expect tab.texts(css(".origin")) == ["0.csv", "1.csv", "2.csv", "3.csv"]
  expect findings(tab) == ["The files agree, and have 3 students."]
  tab.click("Use these files")
  expect outcomes(tab) == ["15", "5", "3.5", "12"]

  tab.reload()
  expect outcomes(tab) == ["15", "5", "3.5", "12"]
  tab.click("Files")
  tab.click("Forget my files")
  expect tab.has_text(css(".headline"), "240 students brought")
  expect not (tab.stored(:local, "opened") else "").contains("Ada")
}

test "one file can be replaced, and the trials carry over" {
  tab = open_college()
  tab.click("Try Elm PSY 1 as PSYC 100")
  tab.click("Files")
  drop(tab, "new.csv", welding_accepted)
  tab.click("Use these files")
  expect outcomes(tab) == ["19", "7", "3.5", "6"] and scores(tab) == ["1", "4", "5 of 9"]
}

test "a file with a mistake can't be used until it's mended" {
  tab = open_college()
  tab.click("Files")
  expect tab.is_disabled("Use these files")
  drop(tab, "wrong.csv", welding_accepted.replace("STAT 200", "STAT 2"))
  expect findings(tab) == ["Equivalences, line 6: “STAT 2” isn't in the catalog."]
  expect tab.is_disabled("Use these files")
  drop(tab, "right.csv", welding_accepted)
  tab.click("Use these files")
  expect outcomes(tab) == ["15", "7", "3.5", "10"]
}

test "a file of some other kind is turned away by name" {
  tab = open_college()
  tab.click("Files")
  drop(tab, "budget.csv", "date,amount\n1,2")
  expect findings(tab) == ["budget.csv doesn't begin with the columns of any of these files."]
  drop(tab, "photo.png", [0x89, 0xff, 0xfe])
  expect findings(tab) == ["photo.png can't be read. Save it as “CSV UTF-8”."]
  expect tab.is_disabled("Use these files")
}

test "canceling changes nothing, and drops what was chosen" {
  tab = open_college()
  tab.click("Files")
  drop(tab, "new.csv", welding_accepted)
  tab.click("Cancel")
  expect outcomes(tab) == ["15", "5", "3.5", "12"]
  tab.click("Files")
  expect findings(tab) == [] and tab.is_disabled("Use these files")
}

test "files that the browser has no room for are used all the same, with a warning" {
  tab = open_college()
  tab.set_storage_full(true)
  tab.click("Files")
  drop(tab, "new.csv", welding_accepted)
  tab.click("Use these files")
  expect outcomes(tab) == ["15", "7", "3.5", "10"]
  expect tab.texts(css("[role=alert]"))
    == ["Your changes couldn't be saved on this device. Dismiss"]
}

test "each file in use can be downloaded" {
  tab = open_college()
  tab.click("Files")
  tab.click("Download requirements.csv")
  expect tab.downloads().map(file => (file.name, file.text()))
    == [("requirements.csv", small_sheets.requirements)]
}

// Each file is called by its position, as in "0.csv".
fn drop_together(tab: BrowserTab, texts: [Text]) {
  names = List.filled_by(texts.size, at => "{at}.csv")
  for at, text in texts { tab.add_file(names[at], "text/csv", text.bytes) }
  tab.drop_files(css(".drop-zone"), names)
}

fn transcripts_without(college: Str) -> Text {
  small_sheets.transcripts.lines().filter(line => not line.contains(college)).join("\n")
}

test "transcripts from two colleges, chosen together, aren't taken as if one were all of them" {
  tab = open_college()
  tab.click("Files")
  drop_together(tab, [transcripts_without("Oak"), transcripts_without("Elm")])
  expect findings(tab)
    == ["More than one file holds transcripts: 0.csv, 1.csv. Join them, or choose just one."]
  expect tab.is_disabled("Use these files")
}

// A kind that's none stands for a file of some other sort.
fn choose_and_cancel(tab: BrowserTab, kinds: [Sheet?]) {
  tab.press_in("Files", "enter")
  drop_together(
    tab,
    kinds.map(kind => kind.map(it => copy small_sheets.text_of(it)) else "date,amount"),
  )
  (taken, warnings) = (tab.texts(css(".origin")), tab.texts(css(".findings .warning")))
  for at, kind in kinds {
    is_taken = taken.has("{at}.csv")
    expect is_taken != warnings.any(it => it.contains("{at}.csv"))
    if kind is not none and kinds.count(it => it == kind) == 1 { expect is_taken }
  }

  tab.press("escape")
}

test "of any three files chosen together, each is either taken or named in a warning" {
  set_time_limit(120s)

  tab = open_college()
  kinds = Sheet.all.map(it => some(it)) + [none]
  first = each(kinds)
  for second in kinds {
    for third in kinds { choose_and_cancel(tab, [first, second, third]) }
  }
}

test "a file is read if its lines end in carriage returns, or it has empty cells above its header" {
  equivalences = each(ada_sheets.equivalences.replace("\n", "\r"), ",,,\n{ada_sheets.equivalences}")
  tab = open_college(files: Sheets { ..ada_sheets, equivalences: Sheet.equivalences.header })
  tab.click("Files")
  drop(tab, "new.csv", equivalences)
  expect findings(tab) == ["The files agree, and have 1 student."]
  tab.click("Use these files")
  expect outcomes(tab) == ["5", "0", "0", "3"]
}

test "a row of empty cells above the header counts in a problem's line number" {
  tab = open_college(files: ada_sheets)
  tab.click("Files")
  drop(tab, "new.csv", ",,,\n{ada_sheets.equivalences.replace("MATH 101", "MATH 999")}")
  expect findings(tab) == ["Equivalences, line 3: “MATH 999” isn't in the catalog."]
}
