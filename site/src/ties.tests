// Where fits or ways tie, the figures are the same, but a student's sheet isn't.
import test_tabs
import ./english_college { elm, english_sheets, lab, poetry, verse, writing }
import ./page_helpers { fates, open_college, outcomes }

with test_tabs

const english = "Nursing,English,2,ENGL 101; ENGL 150"

test "of two courses that suit the same two places, the second takes the first place" {
  on_file: List<Text> = ["Elm,ENG 1,ENGL 101", "Elm,ENG 2,ENGL 150"]
  tab = open_college(files: english_sheets([elm, verse("3")], on_file, needs: [english]))
  expect outcomes(tab) == ["6", "0", "0", "0"]
  expect fates(tab, "Ada") == ["Required English (2 of 2)", "Required English (1 of 2)"]
}

test "but if one is a set, the one with the most credits does" {
  on_file: List<Text> = ["Elm,ENG 1 + ENG 1L,ENGL 101", "Elm,ENG 2,ENGL 150"]
  tab = open_college(files: english_sheets([elm, verse("3"), lab("1")], on_file, needs: [english]))
  expect outcomes(tab) == ["7", "0", "0", "0"]
  expect fates(tab, "Ada")
    == ["Required English (1 of 2)", "Required English (2 of 2)", "Required English (1 of 2)"]
}

const took: List<Text> = [
  elm,
  verse("2"),
  "Elm,ENG 3,Drama,English,1,A",
  "Elm,ENG 4,Prose,English,1,A",
]

const equal_sets: List<Text> = ["Elm,ENG 1 + ENG 2,ENGL 150", "Elm,ENG 1 + ENG 3 + ENG 4,ENGL 150"]

test "of two spare sets with the same first line and credits, the one with more courses wins" {
  tab = open_college(files: english_sheets(took, each(equal_sets, equal_sets.reversed())))
  expect outcomes(tab) == ["0", "5", "0", "2"]
  expect fates(tab, "Ada")[1] == "Refused Duplicate of Elm ENG 1 + ENG 3 + ENG 4"
}

test "but for a requirement, the one whose next line is first wins" {
  on_file = each(equal_sets, equal_sets.reversed())
  tab = open_college(files: english_sheets(took, on_file, needs: [writing, poetry]))
  expect outcomes(tab) == ["5", "0", "0", "2"]
  expect fates(tab, "Ada")[2..] == List.filled(2, "Refused Duplicate of Elm ENG 1 + ENG 2")
}
