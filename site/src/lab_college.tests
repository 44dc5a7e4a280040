// Ada and Ben both took a lecture, and only Ada took its lab. The two together count as Biology I,
// so there are 4 credits required and 3 refused, and 1 of 6 requirements is met.
import ./builders { file_of, with_lines }
import ./files/sheets { Sheets }

pub const lab_sheets = Sheets {
  catalog: """
    course,title,subject
    BIOL 110,Biology I,Biology
    BIOL 100,Life on Earth,Biology
    SCI 105,Research Methods,Science
    """,
  requirements: """
    major,requirement,needs,courses
    Nursing,Biology,1,BIOL 110
    Nursing,Science,1,BIOL 100
    Nursing,Methods,1,SCI 105
    """,
  equivalences: """
    college,course,counts as
    Elm,BIO 1 + BIO 1L,BIOL 110
    """,
  transcripts: """
    student,name,major,college,course,title,subject,credits,grade
    1,Ada,Nursing,Elm,BIO 1,Biology I,Biology,3,B
    1,Ada,Nursing,Elm,BIO 1L,Biology I Lab,Biology,1,A
    2,Ben,Nursing,Elm,BIO 1,Biology I,Biology,3,B
    """,
}

pub const second_lecture = "BIO 2,Biology II,Biology,3,A"

// The same files, with these lines for Elm as the equivalences, and more that Ada took there.
pub fn lab_sheets_with(on_file: [Text], ada_took: [Text] = []) -> Sheets {
  Sheets {
    ..lab_sheets,
    equivalences: file_of(:equivalences, on_file.map(line => "Elm,{line}")),
    transcripts: with_lines(
      lab_sheets.transcripts,
      ada_took.map(line => "1,Ada,Nursing,Elm,{line}"),
    ),
  }
}
