// What README.md warns of, since it follows the rules and may still surprise someone.
import test_tabs { css }
import ./builders { with_lines }
import ./english_college { elm, english_sheets, lab, oak, verse, writing }
import ./files/sheets { Sheets, recognize }
import ./page_helpers { checklist, download, fates, open_college, outcomes, scores, store_files }

with test_tabs

test "a course that a major and all majors both need meets just the major's requirement" {
  needs: List<Text> = ["All majors,Core,1,ENGL 101", writing]
  tab = open_college(files: english_sheets([elm], ["Elm,ENG 1,ENGL 101"], needs: needs))
  expect outcomes(tab) == ["3", "0", "0", "0"] and scores(tab)[2] == "1 of 2"
  expect checklist(tab, "Ada") == ["Writing Met by Composition, as ENGL 101", "Core Needs ENGL 101"]
}

test "a denied line counts, a doubled one is a retake, and one who failed all still has needs" {
  files = english_sheets([elm, elm], [])
  tab = open_college(files: Sheets {
    ..files,
    equivalences: "college,course,counts as,status\nElm,ENG 1,ENGL 101,Denied",
    transcripts: with_lines(files.transcripts, ["2,Ben,Nursing,Elm,ENG 1,Composition,English,3,F"]),
  })

  expect tab.has_text(css(".headline"), "1 student brought 6 credits.")
  expect outcomes(tab) == ["3", "0", "0", "3"] and scores(tab)[2] == "1 of 2"
}

expect recognize("course,title,subject,credits,college,grade") == :transcripts

test "a plus without spaces makes one code, and a pass for no credits meets a requirement" {
  took: List<Text> = [elm, lab("1"), oak.replace("4,B", "0,B")]
  tab = open_college(files: english_sheets(took, [
    "Elm,ENG 1+ENG 1L,ENGL 150",
    "Oak,WRI 10,ENGL 101",
  ]))
  expect outcomes(tab) == ["0", "0", "0", "4"] and scores(tab)[2] == "1 of 1"
}

test "the ranking goes by a subject's name, and only guesses from a title" {
  (theirs, ours, gaps) = each(
    ("Biology I,BIO", "Biology I,Biology", 0),
    ("Pre-Calculus,Math", "Calculus I,Math", 1),
    ("Biology Lab I,Biology", "Biology I,Biology", 1),
    ("Biology I w/ Lab,Biology", "Biology I,Biology", 0),
    ("Biology I,Biology", "Biology I Lab,Biology", 1),
  )
  files = english_sheets(["Elm,X 1,{theirs},3,A"], [])
  catalog = files.catalog.replace("Composition,English", ours)
  expect open_college(files: Sheets { ..files, catalog }).count(css(".gap")) == gaps
}

test "a sheet may say that a set isn't needed, and ask for a course that has been used" {
  on_file: List<Text> = ["Elm,ENG 1 + ENG 2,ENGL 101", "Elm,ENG 2,ENGL 150"]
  needs: List<Text> = ["Nursing,Verse,1,ENGL 150", "Nursing,Any,1,ENGL 101; ENGL 150"]
  tab = open_college(
    files: english_sheets([elm.replace("3,A", "0,A"), verse("3")], on_file, needs: needs)
  )
  expect fates(tab, "Ada") == ["Not needed as ENGL 101", "Required Verse"]
  expect checklist(tab, "Ada")[1] == "Any Needs ENGL 101 or ENGL 150"
}

test "a trial whose college is respelled goes out of sight, and is left out of the download" {
  tab = open_college(files: english_sheets([elm, oak], []))
  tab.press_in("Try Elm ENG 1 as ENGL 101", "enter")
  tab.press_in("Try Oak WRI 10 as ENGL 101", "enter")
  store_files(tab, english_sheets([elm.replace("Elm", "ELM"), oak], []))
  expect download(tab) == ["Oak,WRI 10,ENGL 101,Proposed,1,4.00"]
}
