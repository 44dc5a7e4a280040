import ../files/reading { read }
import ../files/sheets { Sheets }
import ../small_college { small_sheets }

// Ben's degree has one more place than the others, and his one elective just fills its room.
fn records() -> Records {
  requirements =
    small_sheets.requirements.replace("6,ELECTIVE", "3,ELECTIVE\nPsychology,Calculus,1,MATH 151")
  read(Sheets { ..small_sheets, requirements })
}

test "each student's standing is out of their own degree" {
  found = standings(records().students, Cohort(records()), Focus {})
  expect found.map(it => (it.met, it.places)) == [(1, 3), (1, 4), (2, 3)]
}

test "electives are met once their room is full, even with nothing left over" {
  found = progress(records(), Cohort(records()), Focus {})
  expect found.map(it => (it.with_no_room, it.students)) == [(1, 2), (1, 1)]
}
