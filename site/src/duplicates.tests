// The same course taken twice, from the files to the page.
import test_tabs { BrowserTab, css }
import ./english_college { elm, english_sheets, lab, oak, poetry, verse, writing }
import ./page_helpers { choose, download, fates, open_college, outcomes, propose, scores }

with test_tabs

const elm_on_file = "Elm,ENG 1,ENGL 101"
const oak_on_file = "Oak,WRI 10,ENGL 101"

fn open_with(
  took: [Text] = [elm, oak],
  on_file: [Text] = [elm_on_file, oak_on_file],
  needs_poetry: Bool = false,
) -> BrowserTab {
  needs: List<Text> = if needs_poetry { [writing, poetry] } else { [writing] }
  open_college(files: english_sheets(took, on_file, needs: needs))
}

test "the course with the most credits is accepted, and the other is refused under its college" {
  tab = open_with()
  expect outcomes(tab) == ["4", "0", "0", "3"]
  expect fates(tab, "Ada") == ["Refused Duplicate of Oak WRI 10", "Required Writing"]
  choose(tab, "Elm")
  expect outcomes(tab) == ["0", "0", "0", "3"]
}

test "of equals, the first in the transcript is accepted" {
  tab = open_with(took: [elm, oak.replace("4,B", "3,B")])
  expect outcomes(tab) == ["3", "0", "0", "3"]
  expect fates(tab, "Ada") == ["Required Writing", "Refused Duplicate of Elm ENG 1"]
}

test "a low grade plays no part" {
  tab = open_with(took: [elm, oak.replace("4,B", "4,D")])
  expect outcomes(tab) == ["3", "0", "0", "4"]
  expect fates(tab, "Ada") == ["Required Writing", "Refused Grade below C"]
}

test "nor does a retaken line, so a course stands where its last equal pass does" {
  tab = open_with(took: [elm, oak.replace("4,B", "3,B"), elm])
  expect fates(tab, "Ada")
    == ["Refused Taken more than once", "Required Writing", "Refused Duplicate of Oak WRI 10"]
}

test "a duplicate is refused though the degree doesn't ask for our course" {
  tab = open_with(on_file: ["Elm,ENG 1,ENGL 150", "Oak,WRI 10,ENGL 150"])
  expect outcomes(tab) == ["0", "4", "0", "3"]
  expect fates(tab, "Ada") == ["Refused Duplicate of Oak WRI 10", "Elective Not needed as ENGL 150"]
}

test "two electives aren't duplicates" {
  tab = open_with(on_file: ["Elm,ENG 1,ELECTIVE", "Oak,WRI 10,ELECTIVE"])
  expect outcomes(tab) == ["0", "6", "1", "0"]
}

test "two codes at one college are duplicates, and being an elective too saves neither" {
  tab = open_with(took: [elm, "Elm,COM 5,Rhetoric,Speech,2,A"], on_file: [
    "Elm,COM 5,ELECTIVE",
    "Elm,COM 5,ENGL 101",
    elm_on_file,
  ])
  expect fates(tab, "Ada") == ["Required Writing", "Refused Duplicate of Elm ENG 1"]
  choose(tab, "Speech")
  expect outcomes(tab) == ["0", "0", "0", "2"]
}

const set_on_file = "Elm,ENG 1 + ENG 1L,ENGL 101"

test "a set that wins is named whole, as the equivalences have it" {
  (took, at) = each(([Text(elm), oak, lab("2")], 1), ([lab("2"), elm, oak], 2))
  tab = open_with(took: took, on_file: [set_on_file, oak_on_file])
  expect outcomes(tab) == ["5", "0", "0", "4"]
  expect fates(tab, "Ada")[at] == "Refused Duplicate of Elm ENG 1 + ENG 1L"
}

test "a set that loses has its courses refused, but for one that's accepted by itself" {
  refused = "Refused Duplicate of Oak WRI 10"
  (alone, lecture) = each(
    ("Elm,ART 1,ELECTIVE", refused),
    ("Elm,ENG 1 + ENG 1L,ELECTIVE", refused),
    ("Elm,ENG 1,ELECTIVE", "Elective Not needed as ENGL 101"),
    ("Elm,ENG 1,ENGL 150", "Elective Not needed as ENGL 150 or ENGL 101"),
  )
  tab = open_with(took: [elm, oak, lab("0.5")], on_file: [set_on_file, oak_on_file, alone])
  expect outcomes(tab)
    == if lecture == refused { ["4", "0", "0", "3.5"] } else { ["4", "3", "0", "0.5"] }
  expect fates(tab, "Ada") == [lecture, "Required Writing", refused]
}

test "a set that loses keeps the lab that the winner has too" {
  tab = open_with(took: [elm, lab("1"), "Elm,ENG 2,Honors Composition,English,4,A"], on_file: [
    set_on_file,
    "Elm,ENG 2 + ENG 1L,ENGL 101",
  ])
  expect fates(tab, "Ada")
    == ["Refused Duplicate of Elm ENG 2 + ENG 1L", "Required Writing", "Required Writing"]
}

test "either of two rivals may be awarded another of ours, whether or not the degree needs it" {
  spare = "Elective Not needed as ENGL 101 or ENGL 150"
  (also, writer) = each(("Elm,ENG 1,ENGL 150", 1), ("Oak,WRI 10,ENGL 150", 0))
  on_file: List<Text> = [elm_on_file, oak_on_file, also]
  for needs_poetry in [true, false] {
    found = fates(open_with(on_file: on_file, needs_poetry: needs_poetry), "Ada")
    expect found[writer] == "Required Writing"
    expect found[1 - writer] == if needs_poetry { "Required Poetry" } else { spare }
  }
}

test "a course that loses one of ours takes another from a course with fewer credits" {
  tab = open_with(
    took: [elm, oak, "Oak,LIT 2,Verse,English,2,A"],
    on_file: [elm_on_file, oak_on_file, "Elm,ENG 1,ENGL 150", "Oak,LIT 2,ENGL 150"],
    needs_poetry: true,
  )
  expect fates(tab, "Ada")
    == ["Required Poetry", "Required Writing", "Refused Duplicate of Elm ENG 1"]
}

test "a gap is ranked by what it recovers, net of the duplicate that it makes" {
  tab = open_with(on_file: [elm_on_file])
  expect outcomes(tab) == ["3", "0", "0", "4"]
  expect tab.texts(css(".gap .figures")) == ["0 repeats · 1 credit lost"]
  tab.click("Try Oak WRI 10 as ENGL 101")
  expect outcomes(tab) == ["4", "0", "0", "3"] and scores(tab) == ["0", "1", "1 of 1"]
}

test "a trial that makes a duplicate says whose credit it costs" {
  tab = open_with(on_file: ["Elm,ENG 1,ELECTIVE", oak_on_file])
  expect outcomes(tab) == ["4", "3", "0", "0"] and tab.count(css(".gap")) == 0
  propose(tab, ["ENG 1"], "ENGL 101")
  ada = "Ada gains nothing, and it costs 3 credits"
  expect tab.texts(css(".forecast :is(p, li)"))
    == ["It would spare 0 repeated courses and cost 3 credits, for the 1 student who took it.", ada]
  tab.click("Try it")
  expect outcomes(tab) == ["4", "0", "0", "3"] and scores(tab) == ["0", "−3", "1 of 1"]
  expect tab.texts(css(".trial .gains li")) == [ada]
  expect download(tab)[0] == "Elm,ENG 1,ENGL 101,Proposed,0,-3.00"
  tab.click("Stop trying Elm ENG 1 as ENGL 101")
  expect outcomes(tab) == ["4", "3", "0", "0"]
}

test "so does one that only changes what's awarded, and has nothing refused" {
  tab = open_with(took: [elm, oak, "Elm,ART 1,Pottery,Arts,6,A"], on_file: [
    elm_on_file,
    oak_on_file,
    "Elm,ART 1,ELECTIVE",
  ])
  expect outcomes(tab) == ["4", "6", "0", "3"]
  propose(tab, ["WRI 10"], "ENGL 150")
  ada = "Ada gains nothing, and it costs 1 credit"
  expect tab.texts(css(".forecast li")) == [ada]
  tab.click("Try it")
  expect outcomes(tab) == ["3", "6", "4", "0"] and tab.texts(css(".trial .gains li")) == [ada]
}

test "a trial that makes a duplicate never takes a requirement away" {
  tab = open_with(on_file: [elm_on_file, "Oak,WRI 10,ENGL 150"], needs_poetry: true)
  (theirs, ours) = each(("WRI 10", "ENGL 101"), ("ENG 1", "ENGL 150"))
  propose(tab, [theirs], ours)
  expect tab.texts(css(".forecast li")) == ["1 student gains nothing."]
  tab.click("Try it")
  expect outcomes(tab) == ["7", "0", "0", "0"] and scores(tab) == ["0", "0", "2 of 2"]
}

test "passing a course that counts as two of ours costs no credit" {
  on_file: List<Text> = [elm_on_file, oak_on_file, "Elm,ENG 2,ENGL 150", "Oak,WRI 10,ENGL 150"]
  expect outcomes(open_with(took: [elm, verse("2")], on_file: on_file)) == ["3", "2", "0", "0"]
  expect outcomes(open_with(took: [elm, oak], on_file: on_file)) == ["3", "4", "0", "0"]
  tab = open_with(took: [elm, oak, verse("2")], on_file: on_file)
  expect outcomes(tab) == ["3", "4", "0", "2"]
  expect fates(tab, "Ada") == [
    "Required Writing",
    "Elective Not needed as ENGL 101 or ENGL 150",
    "Refused Duplicate of Oak WRI 10",
  ]
}

test "nor does passing a lab, so its set may lose to fewer credits" {
  credits = each("5", "3")
  tab = open_with(took: [elm, oak.replace("4,B", "{credits},B"), lab("1")], on_file: [
    "Elm,ENG 1,ELECTIVE",
    set_on_file,
    oak_on_file,
  ])
  expect outcomes(tab) == [credits, "3", "0", "1"]
  expect fates(tab, "Ada")
    == ["Elective Not needed as ENGL 101", "Required Writing", "Refused Duplicate of Oak WRI 10"]
}

test "a set gives no credit for Composition when another course meets a requirement as it" {
  tab = open_with(
    took: [elm, oak, verse("3")],
    on_file: ["Elm,ENG 1 + ENG 2,ENGL 101", "Elm,ENG 2,ENGL 150", oak_on_file],
    needs_poetry: true,
  )
  expect outcomes(tab) == ["7", "0", "0", "3"] and scores(tab)[2] == "2 of 2"
  expect fates(tab, "Ada")
    == ["Refused Duplicate of Oak WRI 10", "Required Writing", "Required Poetry"]
}

test "a duplicate is saved by a set that's awarded another of ours, but not by an elective one" {
  (counts_as, elective, refused) = each(("ENGL 150", "6", "0"), ("ELECTIVE", "3", "3"))
  on_file: List<Text> = [elm_on_file, oak_on_file, "Elm,ENG 1 + ENG 2,{counts_as}"]
  expect outcomes(open_with(took: [elm, oak, verse("3")], on_file: on_file))
    == ["4", elective, "0", refused]
}

test "a set competes with the pass that's preferred, and the other is refused as a retake" {
  tab = open_with(took: [elm, lab("1"), elm.replace("3,A", "4,A"), oak], on_file: [
    set_on_file,
    oak_on_file,
  ])
  expect outcomes(tab) == ["5", "0", "0", "7"]
  expect fates(tab, "Ada") == [
    "Refused Taken more than once",
    "Required Writing",
    "Required Writing",
    "Refused Duplicate of Elm ENG 1 + ENG 1L",
  ]
}
