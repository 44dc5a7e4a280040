// Ada is in Nursing, which has room for 6 elective credits. Our courses are Composition and Poetry.
import ./builders { sheets_of }
import ./files/sheets { Sheets }

pub const writing = "Nursing,Writing,1,ENGL 101"
pub const poetry = "Nursing,Poetry,1,ENGL 150"

pub const elm = "Elm,ENG 1,Composition,English,3,A"
pub const oak = "Oak,WRI 10,Composition,English,4,B"

pub fn lab(credits: Str) -> Text { "Elm,ENG 1L,Composition Lab,English,{credits},A" }
pub fn verse(credits: Str) -> Text { "Elm,ENG 2,Verse,English,{credits},A" }

pub fn english_sheets(took: [Text], on_file: [Text], needs: [Text] = [writing]) -> Sheets {
  sheets_of(
    ["ENGL 101,Composition,English", "ENGL 150,Poetry,English"],
    needs + ["Nursing,Room,6,ELECTIVE"],
    on_file,
    took.map(line => "1,Ada,Nursing,{line}"),
  )
}
