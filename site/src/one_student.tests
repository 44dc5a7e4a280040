// Ada alone. She has 5 credits required and 3 refused, and meets 1 of her 2 requirements.
import ./files/sheets { Sheets }

pub const ada_sheets = Sheets {
  catalog: """
    course,title,subject
    MATH 101,Calculus I,Math
    ENGL 101,Composition,English
    """,
  requirements: """
    major,requirement,needs,courses
    Biology,Calculus,1,MATH 101
    All majors,Writing,1,ENGL 101
    All majors,Free electives,2,ELECTIVE
    """,
  equivalences: """
    college,course,counts as,approved by
    Elm,MTH 1,MATH 101,Math chair
    """,
  transcripts: """
    student,name,major,college,course,title,subject,credits,grade
    1,Ada,Biology,Elm,MTH 1,Calculus I,Math,5,B
    1,Ada,Biology,Elm,ENG 1,Composition,English,3,A
    """,
}
