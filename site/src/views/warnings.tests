import random { Rng }
import test_tabs { BrowserTab, css }
import ../builders { file_of, with_lines }
import ../files/sheets { Sheet, Sheets }
import ../one_student { ada_sheets }
import ../page_helpers { drop, open_college, outcomes, scores }

with test_tabs

fn open_dialog() -> BrowserTab {
  tab = open_college(files: ada_sheets)
  tab.click("Files")
  tab
}

fn warnings(tab: BrowserTab) -> List<Text> { tab.texts(css(".findings li")) }

test "a mistyped major and a mistyped code are named, and the files can still be used" {
  tab = open_dialog()
  drop(tab, "same.csv", ada_sheets.equivalences)
  expect tab.texts(css(".findings")) == ["The files agree, and have 1 student."]
  drop(tab, "needs.csv", ada_sheets.requirements.replace("All majors", "All degrees"))
  drop(tab, "new.csv", ada_sheets.equivalences.replace("MTH 1", "MTH-1"))
  expect tab.is_visible("The files agree, and have 1 student.")
  expect warnings(tab) == [
    "No student has the major “All degrees”.",
    "At Elm, “MTH 1” has no equivalence, though “MTH-1” has.",
  ]
  tab.click("Use these files")
  expect outcomes(tab) == ["0", "0", "0", "8"] and scores(tab)[2] == "0 of 1"
}

test "a college with no equivalence is named, and so are the first five majors that nobody has" {
  tab = open_dialog()
  drop(tab, "new.csv", ada_sheets.equivalences.replace("Elm", "Elm College"))
  expect warnings(tab) == ["The college “Elm” has no equivalence at all."]

  unused = ["Law", "Art", "Music", "Dance", "Physics", "Drama", "Botany"]
  lines = unused.map(major => "{major},Calculus,1,MATH 101")
  drop(tab, "needs.csv", with_lines(ada_sheets.requirements, lines))
  expect warnings(tab) == [
    "No student has the major “Law”.",
    "No student has the major “Art”.",
    "No student has the major “Music”.",
    "No student has the major “Dance”.",
    "No student has the major “Physics”.",
    "And 2 more majors that no student has.",
    "The college “Elm” has no equivalence at all.",
  ]
}

test "each kind has its own five, and its own count of the rest" {
  var transcripts = ada_sheets.transcripts, equivalences = ada_sheets.equivalences
  for at in reverse 0..8 {
    transcripts.add("\n1,Ada,Biology,Elm,ART {at},Art,Arts,1,A")
    equivalences.add("\nElm,art.{at},ELECTIVE,")
    if at < 6 {
      transcripts.add("\n1,Ada,Biology,Oak {at},ART 1,Art,Arts,1,A")
    }
  }

  tab = open_dialog()
  drop(tab, "transcripts.csv", transcripts)
  drop(tab, "equivalences.csv", equivalences)
  expect warnings(tab).size == 12
  expect warnings(tab)[4..7] == [
    "The college “Oak 1” has no equivalence at all.",
    "And 1 more college with no equivalence.",
    "At Elm, “ART 7” has no equivalence, though “art.7” has.",
  ]
  expect warnings(tab)[11] == "And 3 more courses with a code like one on file."
}

// Two codes are alike just if they have the same number here.
const codes: List<(Text, Int)> = [
  ("MTH 1", 1), ("mth-1", 1), ("M.T.H./1", 1), ("MTH 10", 2), ("MTH 1.0", 2), ("ÉCO 1", 3),
  ("éco_1", 3), ("CO 1", 4), ("MTH 1A", 5),
]

const majors: List<Text> = ["Law", "Art", "Zoology", "All degrees", "Music", "Dance", "Physics"]
const colleges: List<Text> = ["Oak", "Elm", "Elm College", "Yew", "Ash", "Fir", "Box", "Pine"]

data Listed { college: Text, code: Text, number: Int }
data Taken { student: Int, course: Listed, credits: Int, grade: Text }

// Each student's id is the position of their major.
data Drawn { taken: List<Taken>, on_file: List<Listed> }

fn any_course(college_count: Int, edit rng: Rng) -> Listed {
  (code, number) = codes[rng.below(codes.size)]
  Listed { college: colleges[rng.below(college_count)], code, number }
}

fn draw(edit rng: Rng) -> Drawn {
  (students, college_count) = (rng.between(1, 4), rng.between(1, colleges.size))
  taken = List.filled_by(rng.below(30), _ => Taken {
    student: rng.below(students),
    course: any_course(college_count, edit rng),
    credits: rng.below(4),
    grade: ["A", "P", "D", "F", "W"][rng.below(5)],
  })

  Drawn { taken, on_file: List.filled_by(rng.below(10), _ => any_course(2, edit rng)) }
}

fn Drawn.sheets(self) -> Sheets {
  taken = @taken.map(it => {
    "{it.student},Any,{majors[it.student]},{it.course.college},{it.course.code},Any,Any,{it.credits},{it.grade}"
  })

  needs = (majors + ["ALL MAJORS"]).map(major => "{major},Any,1000,ELECTIVE")
  on_file = @on_file.map(it => "{it.college},{it.code},ELECTIVE")
  Sheets {
    ..ada_sheets,
    transcripts: file_of(:transcripts, taken),
    requirements: file_of(:requirements, needs),
    equivalences: file_of(:equivalences, on_file),
  }
}

fn first_five(sentences: [Text], one: Str, many: Str) -> List<Text> {
  distinct = Map.of(sentences, it => (it, true)).keys()
  if distinct.size <= 5 { return distinct }
  distinct[..5].map(it => it)
    + ["And {distinct.size - 5} more {if distinct.size == 6 { one } else { many }}."]
}

// A slow model of what README.md says is listed.
fn Drawn.warnings(self) -> List<Text> {
  earned = @taken.filter(it => it.grade != "F" and it.grade != "W")
  unused = majors.filter(major => not @taken.any(it => majors[it.student] == major))
  strangers = earned.map(it => it.course.college).filter(college => {
    earned.any(it => it.course.college == college and it.credits > 0)
      and not @on_file.any(it => it.college == college)
  })

  near = earned.map(it => it.course).filter(it => not @on_file.has(it)).filter_map(course => {
    like =
      try @on_file.first_where(it => it.college == course.college and it.number == course.number)
    some("At {course.college}, “{course.code}” has no equivalence, though “{like.code}” has.")
  })

  first_five(
    unused.map(it => "No student has the major “{it}”."),
    "major that no student has",
    "majors that no student has",
  )
    + first_five(
      strangers.map(it => "The college “{it}” has no equivalence at all."),
      "college with no equivalence",
      "colleges with no equivalence",
    )
    + first_five(
      near,
      "course with a code like one on file",
      "courses with a code like one on file",
    )
}

test "any sound files get just the warnings that they should, and then the figures of their names" {
  set_time_limit(120s)

  var rng = random.new(each(0..4))
  tab = open_college(files: ada_sheets)
  for _ in 0..10 {
    drawn = draw(edit rng)
    tab.press_in("Files", "enter")
    for sheet in Sheet.all { drop(tab, sheet.file_name(), drawn.sheets().text_of(sheet)) }
    expect warnings(tab) == drawn.warnings()

    // Only a course that's on file under its own code is accepted, for its best pass.
    tab.press_in("Use these files", "enter")
    var best = Map<(Int, Listed), Int>()
    for it in drawn.taken.filter(it => ["A", "P"].has(it.grade) and drawn.on_file.has(it.course)) {
      best[(it.student, it.course)] = max(it.credits, best.get((it.student, it.course)) else 0)
    }

    expect (outcomes(tab).get(1) else "0") == "{best.values().sum()}"
  }
}
