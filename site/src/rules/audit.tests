import ../builders { at_elm, attempt, case_of, equivalence }
import ./records { Attempt }

// The degree needs any mathematics and then calculus, and has room for 4 elective credits.
fn engineer(transcript: [Attempt]) -> Case {
  case_of(transcript, [["CALC", "STAT"], ["CALC"]], elective_room: 4)
}

fn on_file() -> Equivalences {
  Equivalences([
    at_elm(["calculus"], "CALC"),
    at_elm(["honors calculus"], "CALC"),
    at_elm(["statistics"], "STAT"),
    at_elm(["pottery"], none),
    at_elm(["film"], none),
    equivalence("Oak", "welding", none),
  ])
}

expect Audit(engineer([]), on_file()) == Audit { fit: [], splits: [], total: Split {} }

test "credits go to all four outcomes, and a course can straddle the end of the elective room" {
  audit = Audit(
    engineer([
      attempt("calculus", 4),
      attempt("pottery", 2.67),
      attempt("statistics", 3),
      attempt("film", 3),
      attempt("welding", 5),
    ]),
    on_file(),
  )

  expect audit.total == Split { required: 7, elective: 4, surplus: 1.67, refused: 5 }
  expect audit.splits[3] == Split { elective: 1.33, surplus: 1.67 }
}

test "a course that suits two requirements meets one, even if it was taken under two names" {
  audit = Audit(engineer([attempt("calculus", 4), attempt("honors calculus", 5)]), on_file())
  expect audit.fit.size == 1
  expect audit.total == Split { required: 5, refused: 4 }
}

test "each refusal has its reason" {
  case = engineer([
    attempt("calculus", 4, grade: :c),
    attempt("calculus", 4, grade: :a),
    attempt("statistics", 3, grade: :c),
    attempt("statistics", 3, grade: :c_minus),
    attempt("welding", 5),
  ])

  expect List.filled_by(5, at => case.refusal(at, on_file()))
    == [some(:retaken), none, none, some(:low_grade), some(:no_equivalence)]
  expect Audit(case, on_file()).total == Split { required: 7, refused: 12 }
}

test "of two courses that suit one place, the one with more credits is used, however few more" {
  audit = Audit(engineer([attempt("calculus", 2.66), attempt("honors calculus", 2.67)]), on_file())
  expect audit.total == Split { required: 2.67, refused: 2.66 }

  var case = engineer([attempt("calculus", 2.66), attempt("statistics", 2.67)])
  case.degree.places.truncate(1)
  expect Audit(case, on_file()).total == Split { required: 2.67, elective: 2.66 }
}
