// Three students, whose outcomes have been worked out by hand.
//
//          required  elective  surplus  refused  earned  met
//   Ada        4         2        3.5       3     12.5   1 of 3
//   Ben        3         3        0         4     10     1 of 3
//   Cy         8         0        0         5     13     2 of 3
//   All       15         5        3.5      12     35.5   4 of 9
import ./files/reading
import ./files/sheets { Sheets }
import ./rules/records { Records }

pub const small_sheets = Sheets {
  catalog: """
    course,title,subject
    MATH 151,Calculus I,Mathematics
    STAT 200,Statistics,Mathematics
    ENGL 101,Composition,English
    PSYC 100,General Psychology,Social science
    """,
  requirements: """
    major,requirement,needs,courses
    All majors,Writing,1,ENGL 101
    Engineering,Any mathematics,1,MATH 151; STAT 200
    Engineering,Calculus,1,MATH 151
    Engineering,Free electives,2,ELECTIVE
    Psychology,Foundations,2,PSYC 100; STAT 200
    Psychology,Free electives,6,ELECTIVE
    """,
  equivalences: """
    college,course,counts as
    Elm,MTH 1,MATH 151
    Elm,MTH 2,ELECTIVE
    Elm,ENG 1,ENGL 101
    Elm,ART 1,ELECTIVE
    Oak,MTH 1,STAT 200
    Oak,MTH 9,MATH 151
    """,
  transcripts: """
    student,name,major,college,course,title,subject,credits,grade
    1,Ada,Engineering,Elm,MTH 1,Calculus I,Mathematics,4,A
    1,Ada,Engineering,Elm,MTH 2,Elementary Statistics,Mathematics,3,B
    1,Ada,Engineering,Elm,ENG 1,Composition,English,3,D
    1,Ada,Engineering,Elm,ART 1,Pottery,Arts,2.5,B
    2,Ben,Psychology,Elm,MTH 2,Elementary Statistics,Mathematics,3,B
    2,Ben,Psychology,Elm,ENG 1,Composition,English,3,A
    2,Ben,Psychology,Elm,PSY 1,Introduction to Psychology,Social science,4,B
    3,Cy,Engineering,Oak,MTH 9,Calculus I,Mathematics,5,B
    3,Cy,Engineering,Oak,MTH 1,Statistics,Mathematics,3,C
    3,Cy,Engineering,Oak,WRT 1,College Composition,English,3,A
    3,Cy,Engineering,Oak,WLD 1,Welding,Trades,2,A
    """,
}

pub fn small_records() -> Records { reading.read(small_sheets) }
