import ../builders { file_of }
import ../rules/cohort { Cohort }
import ../rules/credits { Split }
import ../rules/focus { Focus }
import ../rules/gaps
import ../small_college { small_records, small_sheets }
import ./sheets { Sheet }

fn changed(sheet: Sheet, from: Str, to: Str) -> Sheets {
  var sheets = small_sheets
  sheets.text_of(sheet) = sheets.text_of(sheet).replace(from, to)
  sheets
}

fn complaint(sheet: Sheet, from: Str, to: Str) -> Text {
  _ = read(changed(sheet, from, to)) catch problem { return problem.sentence() }
  "none"
}

test "a degree has its own requirements, and then those of all majors" {
  degree = small_records().degrees["Psychology"]
  expect degree.places.map(it => it.name)
    == ["Foundations (1 of 2)", "Foundations (2 of 2)", "Writing"]
  expect degree.elective_room == 6
  expect small_records().degrees.keys() == ["Engineering", "Psychology"]
}

test "each student gets their own lines, apart from those that earned nothing" {
  expect small_records().students.map(it => it.transcript.size) == [4, 3, 4]
  failed = read(changed(:transcripts, "Trades,2,A", "Trades,2,f"))
  expect failed.students.map(it => it.transcript.size) == [4, 3, 3]
}

test "a spreadsheet's habits make no difference" {
  expect read(
    changed(:catalog, "course,title,subject\n", "\u{feff}Course, Title ,SUBJECT\r\n,,\r\n")
  ) == small_records()
}

test "a mistake is reported with its file and line" {
  expect complaint(:catalog, "title", "name")
    == "Catalog, line 1: there's no column called “title”."
  expect complaint(:catalog, "STAT 200", "MATH 151") == "Catalog, line 3: MATH 151 is listed twice."
  expect complaint(:equivalences, "STAT 200", "STAT 2")
    == "Equivalences, line 6: “STAT 2” isn't in the catalog."
  expect complaint(:requirements, "Any mathematics", "Calculus")
    == "Requirements, line 4: Calculus is listed twice for Engineering."
  expect complaint(:requirements, "Foundations,2", "Foundations,3")
    == "Requirements, line 6: “needs” has to be from 1 to the number of courses listed, which is 2."
  expect complaint(:transcripts, "Ben,Psychology", "Ben,Law")
    == "Transcripts, line 6: there are no requirements for Law."
  expect complaint(:transcripts, "2,Ben", "1,Ben")
    == "Transcripts, line 6: student 1 has another name or major on an earlier line."
  expect complaint(:transcripts, "WLD 1", "WRT 1")
    == "Transcripts, line 12: WRT 1 has another title or subject on an earlier line."
  expect complaint(:transcripts, "Pottery", "") == "Transcripts, line 5: “title” is blank."
  expect complaint(:transcripts, "2.5,B", "2.5,Z") == "Transcripts, line 5: “Z” isn't a grade."
  expect complaint(:transcripts, "Pottery", "Pots, pans").starts_with("Transcripts, line 5: ")
}

test "credits have to be a sensible number" {
  credits = each("-1", "three", "2.675", "90000000000000000")
  expect complaint(:transcripts, "2.5", credits)
    == "Transcripts, line 5: “{credits}” isn't a number of credits, such as 3 or 2.67."
}

test "a damaged file is read or refused, and never causes a panic" (
  sheet: Sheet,
  at: u16,
  junk: Text,
) {
  var sheets = small_sheets
  text = small_sheets.text_of(sheet)
  cut = Int(at) % text.size
  sheets.text_of(sheet) = "{text[..cut]}{junk}{text[cut + 1..]}"
  records = read(sheets) catch _ { return }

  // The rest of the page relies on whatever is let through.
  _ = gaps.rank(gaps.measure(gaps.suggestions(records), Cohort(records)), records, Focus {})
}

test "the elective room of all majors is added to each degree's own" {
  more =
    "All majors,Open choice,3,ELECTIVE\nAll majors,Wellness,0.5,ELECTIVE\nArt,Studio,1,ENGL 101"
  records = read(changed(:requirements, "All majors", "{more}\nAll majors"))
  expect records.degrees.map((major, degree) => "{major}: {degree.elective_room}")
    == ["Art: 3.50", "Engineering: 5.50", "Psychology: 9.50"]
}

// Cy's calculus is on file, and is worth 5 credits.
fn calculus_with(grade: Str) -> Split {
  Cohort(read(changed(:transcripts, "5,B\n3,Cy", "5,{grade}\n3,Cy"))).audits[2].splits[0]
}

test "a course transfers with a C or better, or with a pass" {
  grade = each("A+", "A", "A-", "B+", "B", "B-", "C+", "C", "P", "p")
  expect calculus_with(grade) == Split { required: 5 }
}

test "a course with a grade below C is earned, but refused" {
  expect calculus_with(each("C-", "D+", "D", "D-")) == Split { refused: 5 }
}

test "a line with F, W, I or NP is passed over" {
  failed = read(changed(:transcripts, "Trades,2,A", "Trades,2,{each("F", "W", "I", "NP")}"))
  expect failed.students[2].transcript.map(it => it.course.id.code) == ["MTH 9", "MTH 1", "WRT 1"]
}

test "a requirement that could never be met, or needs nothing, is refused" {
  expect complaint(:requirements, "PSYC 100;", "PSYC 999;")
    == "Requirements, line 6: “PSYC 999” isn't in the catalog."
  expect complaint(:requirements, "PSYC 100;", "STAT 200;")
    == "Requirements, line 6: “needs” has to be from 1 to the number of courses listed, which is 1."
  expect complaint(:requirements, "Foundations,2", "Foundations,{each("0", "-1", "1.5", "two")}")
    == "Requirements, line 6: “needs” has to be from 1 to the number of courses listed, which is 2."
}

test "lines that disagree about a student or a course are refused, even in just one cell" {
  expect complaint(
    :transcripts,
    "Cy,Engineering,Oak,WLD",
    "{each("Di,Engineering", "Cy,Psychology")},Oak,WLD",
  ) == "Transcripts, line 12: student 3 has another name or major on an earlier line."
  expect complaint(
    :transcripts,
    "Composition,English,3,D",
    "{each("Prose,English", "Composition,Arts")},3,D",
  ) == "Transcripts, line 7: ENG 1 has another title or subject on an earlier line."
}

expect complaint(:catalog, "STAT 200", "ELECTIVE")
  == "Catalog, line 3: ELECTIVE can't be a course's code."

fn totals_in(sheets: Sheets) -> List<Split> { Cohort(read(sheets)).audits.map(it => it.total) }

test "a student gets the same credit when one file writes a name in other capitals or spaces" {
  expect totals_in(
    each(
      changed(:requirements, "All majors", "All Majors"),
      changed(:requirements, "Engineering,Calculus", "engineering,Calculus"),
      changed(:equivalences, "Elm", "ELM"),
      changed(:equivalences, "MTH 1", "MTH1"),
    )
  ) == totals_in(small_sheets)
}

test "a gap is found when the catalog writes its subject in other capitals" {
  records = read(changed(:catalog, "Social science", "Social Science"))
  expect gaps.lookalikes(records) == gaps.lookalikes(small_records())
}

test "a column that's needed can't be there twice, and a line can't be short or long" {
  expect complaint(:catalog, "subject", "subject,{each("title", "Title")}")
    == "Catalog, line 1: more than one column is called “title”."
  expect complaint(:catalog, "Statistics,", each("", "Statistics,,"))
    == "Catalog, line 3: a row has a different number of cells than the header."
}

test "a plus joins two codes only if it has a space on each side" {
  expect codes_in("C++ 1") == ["C++ 1"] and codes_in("A +B+ C+") == ["A +B+ C+"]
  expect codes_in("A +B+ C +") == ["A +B+ C", ""]
  expect codes_in("C++ 1 + C++ + +2") == ["C++ 1", "C++", "+2"]
  expect codes_in("A\u{a0}+\tB  +  C") == ["A", "B", "C"]
}

test "columns that are joined with pluses are read as just those courses, unless any is blank" {
  count = each(2..=4)
  blanks = each(0..1 << count)
  columns = List.filled_by(count, at => {
    Text(if (blanks >> at) % 2 == 1 { "" } else { ["C++ 1", "BIO 1+", "+2", "A +B"][at] })
  })

  cell = columns.join(each(" + ", "  +\u{a0}"))
  sheets = Sheets { ..small_sheets, equivalences: file_of(:equivalences, ["Elm,{cell},ELECTIVE"]) }

  if columns.has("") {
    expect read(sheets) fails Problem { line: 2, message: "a course in the set is blank.", .. }
  } else {
    expect read(sheets).equivalences.courses().map(it => it.code) == columns
  }
}
