import ../builders { equivalence, file_of }
import ../files/reading { read }
import ../files/sheets { Sheets }
import ../lab_college { lab_sheets_with }
import ../small_college { small_records, small_sheets }

fn ranking(focus: Focus, tried: [Equivalence] = []) -> List<Text> {
  records = small_records()
  gaps = measure(lookalikes(records), Cohort(records).trying(tried).cohort)
  rank(gaps, records, focus)
    .map(gap => "{gap.equivalence.course.code}: {gap.spared()}, {gap.recovered()}")
}

expect ranking(Focus {}) == ["MTH 2: 2, 3.00", "PSY 1: 1, 4.00", "WRT 1: 1, 3.00"]

test "a major's ranking counts only its own students" {
  var focus = Focus {}
  focus.toggle(:major, "Psychology")
  expect ranking(focus) == ["PSY 1: 1, 4.00", "MTH 2: 1, 0.00"]
}

test "a gap goes once its course counts as one of ours, and shrinks once its place is filled" {
  tried = [equivalence("Elm", "PSY 1", "STAT 200"), equivalence("Oak", "WLD 1", "ENGL 101")]

  // Ada's 3 credits are offset by Ben's, whose MTH 2 would duplicate PSY 1. WRT 1 displaces WLD 1.
  expect ranking(Focus {}, tried: tried) == ["MTH 2: 1, 0.00", "WRT 1: 0, 1.00"]
}

fn suggested(subject: Str, title: Str) -> List<Text> {
  transcripts = file_of(:transcripts, ["1,Ada,Psychology,Elm,X 1,{title},{subject},3,A"])
  lookalikes(read(Sheets { ..small_sheets, transcripts })).filter_map(it => it.counts_as)
}

test "a course is suggested only if both its subject and its title are like ours" {
  expect suggested("English", "College Composition") == ["ENGL 101"]
  expect suggested("Music", "Composition") == []
  expect suggested("English", "Poetry") == []
}

test "repeats outrank credits, and credits settle a tie, whichever gap was found first" {
  transcripts = small_sheets.transcripts.replace("English,3,A", "English,9,A")
  records = read(Sheets { ..small_sheets, transcripts })
  gaps = measure(lookalikes(records), Cohort(records))
  ranked = rank(each(gaps, gaps.reversed()), records, Focus {})
  expect ranked.map(gap => (gap.spared(), gap.recovered())) == [(2, 3), (1, 9), (1, 4)]
}

test "a course that counts as one of ours isn't suggested as another, though it would help" {
  expect ranking(Focus {}, tried: [equivalence("Oak", "WRT 1", "PSYC 100")])
    == ["MTH 2: 2, 3.00", "PSY 1: 1, 4.00"]
}

// Each of 6,000 students took a statistics course at a college of their own, which has 20 other
// courses on file.
test "thousands of gaps are measured in seconds, with 120,000 equivalences on file" {
  var taken = List<Text>(), on_file = List<Text>()
  for at in 0..6000 {
    taken.push("{at},Any,Psychology,College {at},MTH 2,Statistics,Mathematics,3,A")
    for other in 0..20 { on_file.push("College {at},ENG {other},ENGL 101") }
  }

  (transcripts, equivalences) = (file_of(:transcripts, taken), file_of(:equivalences, on_file))
  records = read(Sheets { ..small_sheets, transcripts, equivalences })
  gaps = measure(lookalikes(records), Cohort(records))
  expect gaps.size == 6000 and gaps.all(gap => (gap.spared(), gap.recovered()) == (1, 3))
}

fn offered(files: Sheets) -> List<Text> {
  records = read(files)
  measure(suggestions(records), Cohort(records))
    .map(gap => "{gap.equivalence.codes().join(" + ")} as {gap.equivalence.counts_as else ""}")
}

test "a lecture is suggested with each lab that has its college, its subject and its title" {
  files = lab_sheets_with(
    [],
    [
      "AAA,BIOLOGY I - laboratory,biology,1,A",
      "B,Biology I Lab,Science,1,A",
      "C,General Biology I Lab,Biology,1,A",
      "D,Biology I with Lab,Biology,4,A",
    ],
  )
  transcripts = "{files.transcripts}\n2,Ben,Nursing,Oak,E,Biology I Lab,Biology,1,A"
  expect offered(Sheets { ..files, transcripts }) == [
    "BIO 1 as BIOL 110",
    "D as BIOL 110",
    "BIO 1 + BIO 1L as BIOL 110",
    "BIO 1 + AAA as BIOL 110",
  ]
}

test "a lab is suggested alone as a lab of ours" {
  files = lab_sheets_with([])
  catalog = "{files.catalog}\nBIOL 111,Biology I Lab,Biology"
  expect offered(Sheets { ..files, catalog }).filter(it => it.starts_with("BIO 1L"))
    == ["BIO 1L as BIOL 111"]
}

test "no suggestion has a course that counts as one of ours, alone or in a set" {
  (alone, both) = ("BIO 1 as BIOL 110", "BIO 1 + BIO 1L as BIOL 110")
  expect offered(lab_sheets_with([each("BIO 1L,SCI 105", "X + BIO 1L,SCI 105")])) == [alone]
  expect offered(lab_sheets_with([each("BIO 1,SCI 105", "X + BIO 1,SCI 105")])) == []
  expect offered(lab_sheets_with(["BIO 1 + BIO 1L,ELECTIVE"])) == [alone, both]
}
