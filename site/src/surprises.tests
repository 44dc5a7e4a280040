// What README.md warns of, since it follows the rules and may still surprise someone.
import test_tabs { css }
import ./builders { with_lines }
import ./english_college { elm, english_sheets, writing }
import ./files/sheets { Sheets }
import ./page_helpers { checklist, open_college, outcomes, scores }

with test_tabs

test "a course that a major and all majors both need meets just the major's requirement" {
  needs: List<Text> = ["All majors,Core,1,ENGL 101", writing]
  tab = open_college(files: english_sheets([elm], ["Elm,ENG 1,ENGL 101"], needs: needs))
  expect outcomes(tab) == ["3", "0", "0", "0"] and scores(tab)[2] == "1 of 2"
  expect checklist(tab, "Ada") == ["Writing Met by Composition, as ENGL 101", "Core Needs ENGL 101"]
}

test "a denied line counts, a doubled one is a retake, and one who failed all still has needs" {
  files = english_sheets([elm, elm], [])
  tab = open_college(files: Sheets {
    ..files,
    equivalences: "college,course,counts as,status\nElm,ENG 1,ENGL 101,Denied",
    transcripts: with_lines(files.transcripts, ["2,Ben,Nursing,Elm,ENG 1,Composition,English,3,F"]),
  })

  expect tab.has_text(css(".headline"), "1 student brought 6 credits.")
  expect outcomes(tab) == ["3", "0", "0", "3"] and scores(tab)[2] == "1 of 2"
}
