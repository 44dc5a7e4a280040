// A lecture and its lab, from the files to a student's sheet.
import test_tabs { css }
import ./files/sheets { Sheets }
import ./lab_college { lab_sheets, lab_sheets_with }
import ./page_helpers { checklist, choose, drop, fates, open_college, outcomes, rows, scores }

with test_tabs

const set = "BIO 1 + BIO 1L,BIOL 110"

test "a complete set meets a requirement, and an incomplete one gives nothing" {
  tab = open_college(files: lab_sheets_with([each(set, "bio1l + BIO 1,BIOL 110")]))
  expect outcomes(tab) == ["4", "0", "0", "3"] and scores(tab)[2] == "1 of 6"
  expect fates(tab, "Ada") == ["Required Biology", "Required Biology"]
  expect fates(tab, "Ben") == ["Refused Needs BIO 1L too"]
}

test "a low grade leaves a set incomplete, until the course is passed" {
  transcripts = lab_sheets.transcripts.replace("1,A\n", "1,D\n")
  tab = open_college(files: Sheets { ..lab_sheets, transcripts })
  expect outcomes(tab) == ["0", "0", "0", "7"]
  expect fates(tab, "Ada") == ["Refused Needs BIO 1L too", "Refused Grade below C"]

  tab.click("Files")
  drop(tab, "again.csv", "{transcripts}\n1,Ada,Nursing,Elm,BIO 1L,Biology I Lab,Biology,1,C")
  tab.click("Use these files")
  expect outcomes(tab) == ["4", "0", "0", "4"] and scores(tab)[2] == "1 of 6"
}

test "a set is used in place of its lecture alone, since it uses more credit" {
  tab = open_college(files: lab_sheets_with([set, "BIO 1,BIOL 100"]))
  expect outcomes(tab) == ["7", "0", "0", "0"] and scores(tab)[2] == "2 of 6"
  expect fates(tab, "Ada") == ["Required Biology", "Required Biology"]
  expect fates(tab, "Ben") == ["Required Science"]
}

test "a refusal names what's missing from the set that lacks fewest, and of equals the first" {
  tab = open_college(
    files: lab_sheets_with(
      ["BIO 1 + X + Y + Z,BIOL 110", "V + BIO 1 + W,ELECTIVE", "BIO 1 + X + Y,BIOL 110"],
      ada_took: ["BIO 1,Biology I,Biology,3,A", "Y,Any,Any,1,A"],
    )
  )

  expect fates(tab, "Ben") == ["Refused Needs V and W too"]
  expect fates(tab, "Ada") == [
    "Refused Taken more than once",
    "Refused No equivalence on file",
    "Refused Needs X too",
    "Refused Needs X too",
  ]
}

test "each credit of a set is required under its own subject" {
  tab = open_college(files: lab_sheets_with(["BIO 1 + MTH 1,SCI 105"], ["MTH 1,Logic,Math,2,A"]))
  choose(tab, "Math")
  expect outcomes(tab) == ["2", "0", "0", "0"]
  choose(tab, "Biology")
  expect outcomes(tab) == ["3", "0", "0", "4"]
}

test "a spare course says whether its set is an elective, isn't needed or is incomplete" {
  files = lab_sheets_with(
    [set, "BIO 1L + BIO 1,BIOL 110", "BIO 1,ELECTIVE", "BIO 2,BIOL 100", "A + B,ELECTIVE"],
    ada_took: ["BIO 2,Biology II,Biology,5,A", "A,Any,Any,1,A", "B,Any,Any,1,A"],
  )
  requirements = """
    major,requirement,needs,courses
    Nursing,Biology,1,BIOL 110; BIOL 100
    Nursing,Room,20,ELECTIVE
    """
  tab = open_college(files: Sheets { ..files, requirements })
  expect fates(tab, "Ada") == [
    "Elective Not needed as BIOL 110",
    "Elective Not needed as BIOL 110",
    "Required Biology",
    "Elective Not on file as one of ours",
    "Elective Not on file as one of ours",
  ]
  expect fates(tab, "Ben") == ["Elective Not one of ours without BIO 1L"]
}

test "a set with a course twice, or with five, is a problem on its line" {
  (codes, problem) = each(
    ("BIO 1 + bio1", "BIO 1 is named twice in the set."),
    ("A + B + C + D + E", "a set can't have more than 4 courses."),
    ("A + + B", "a course in the set is blank."),
  )
  tab = open_college(files: lab_sheets)
  tab.click("Files")
  drop(tab, "new.csv", lab_sheets_with(["{codes},BIOL 110"]).equivalences)
  expect tab.texts(css(".findings")) == ["Equivalences, line 2: {problem}"]
  expect tab.is_disabled("Use these files")
}

test "so is a blank at either end of a set" {
  codes = each("BIO 1 + BIO 1L +  + ", "BIO 1 + BIO 1L + ", "BIO 1 +", "+ BIO 1")
  tab = open_college(files: lab_sheets_with([]))
  tab.click("Files")
  drop(tab, "new.csv", lab_sheets_with(["{codes},BIOL 110"]).equivalences)
  expect tab.texts(css(".findings")) == ["Equivalences, line 2: a course in the set is blank."]
  expect tab.is_disabled("Use these files")
}

test "files that were saved with such a blank still open, and the page says what to mend" {
  tab = open_college(files: lab_sheets_with(["BIO 1 + BIO 1L +  + ,BIOL 110"]))
  expect tab.is_visible("Your own files") and outcomes(tab) == ["0", "0", "0", "7"]
  expect tab.texts(css(".page > .alert"))
    == ["Your files need mending. Equivalences, line 2: a course in the set is blank."]

  tab.click("Files")
  drop(tab, "mended.csv", lab_sheets.equivalences)
  tab.click("Use these files")
  expect outcomes(tab) == ["4", "0", "0", "3"] and tab.count(css(".page > .alert")) == 0
}

test "for the warnings, a course in a set has an equivalence" {
  tab = open_college(files: lab_sheets)
  tab.click("Files")
  drop(tab, "same.csv", lab_sheets.equivalences)
  expect tab.texts(css(".findings")) == ["The files agree, and have 2 students."]
  drop(tab, "new.csv", lab_sheets.equivalences.replace("BIO 1L", "BIO-1L"))
  expect tab.texts(css(".findings li"))
    == ["At Elm, “BIO 1L” has no equivalence, though “BIO-1L” has."]
  tab.click("Use these files")
  expect outcomes(tab) == ["0", "0", "0", "7"]
}

test "a sheet names every course that met a requirement, and what's missing from a begun set" {
  tab = open_college(files: lab_sheets)
  expect tab.count(css(".gap")) == 0
  expect checklist(tab, "Ada")[0] == "Biology Met by Biology I and Biology I Lab, as BIOL 110"
  expect checklist(tab, "Ben") == [
    "Biology Needs BIOL 110 BIO 1L is missing from Elm BIO 1 + BIO 1L",
    "Science Needs BIOL 100",
    "Methods Needs SCI 105",
  ]
}

test "each begun set is given once, and none that's complete, unbegun or already awarded" {
  files = lab_sheets_with(
    [
      "BIO 1 + X + Y,BIOL 110",
      set,
      "BIO 1L + BIO 1,BIOL 100",
      "BIO 1 + Z,ELECTIVE",
      "LOW + Z,BIOL 100",
    ],
    ada_took: ["LOW,Any,Any,1,D"],
  )
  requirements = "major,requirement,needs,courses\nNursing,Life,2,BIOL 110; BIOL 100"
  tab = open_college(files: Sheets { ..files, requirements })
  tab.click("Ben")
  expect tab.texts(css(".checklist li:first-child .begun"))
    == ["BIO 1L is missing from Elm BIO 1 + BIO 1L", "X and Y are missing from Elm BIO 1 + X + Y"]
  tab.press("escape")
  expect checklist(tab, "Ada") == [
    "Life (1 of 2) Met by Biology I and Biology I Lab, as BIOL 110",
    "Life (2 of 2) Needs BIOL 110 or BIOL 100",
  ]
}

test "the table of equivalences says what each course counts as, and with which others" {
  tab = open_college(files: lab_sheets_with([
    set,
    "BIO 1L + BIO 1,ELECTIVE",
    "BIO 1,ELECTIVE",
    "BIO 1L + X + Y,ELECTIVE",
  ]))

  tab.click("Equivalences")
  expect rows(tab, ".tables") == [
    "Biology I BIO 1 | Elm | Elective credit or BIOL 110 Biology I (with BIO 1L) | 2 | 3",
    "Biology I Lab BIO 1L | Elm | BIOL 110 Biology I (with BIO 1) or Elective credit (with X and Y) | 1 | 0",
  ]
}
