import ./equivalences { Equivalence }
import ./records { Course, Grade, Place }

fn attempt(code: Str, credits: Amount, grade: Grade = :b) -> Attempt {
  course = Course { id: CourseId { college: "Elm", code }, title: code, subject: "Any" }
  Attempt { course, credits, grade }
}

fn equivalence(code: Str, counts_as: Text?, college: Str = "Elm") -> Equivalence {
  Equivalence { course: CourseId { college, code }, counts_as }
}

fn case_of(transcript: [Attempt]) -> Case {
  places = [
    Place { name: "Any mathematics", courses: ["CALC", "STAT"] },
    Place { name: "Calculus", courses: ["CALC"] },
  ]
  Case { transcript, degree: Degree { places, elective_room: 4 } }
}

fn on_file() -> Equivalences {
  Equivalences([
    equivalence("calculus", "CALC"),
    equivalence("honors calculus", "CALC"),
    equivalence("statistics", "STAT"),
    equivalence("pottery", none),
    equivalence("film", none),
    equivalence("welding", none, college: "Oak"),
  ])
}

expect case_of([]).audit(on_file()) == Audit { fit: [], splits: [], total: Split {} }

test "credits go to all four outcomes, and a course can straddle the end of the elective room" {
  audit = case_of([
    attempt("calculus", 4),
    attempt("pottery", 2.67),
    attempt("statistics", 3),
    attempt("film", 3),
    attempt("welding", 5),
  ]).audit(on_file())

  expect audit.total == Split { required: 7, elective: 4, surplus: 1.67, refused: 5 }
  expect audit.splits[3] == Split { elective: 1.33, surplus: 1.67 }
}

test "a course that suits two requirements meets one, even if it was taken under two names" {
  audit = case_of([attempt("calculus", 4), attempt("honors calculus", 5)]).audit(on_file())
  expect audit.fit.size == 1
  expect audit.total == Split { required: 5, refused: 4 }
}

test "each refusal has its reason" {
  case = case_of([
    attempt("calculus", 4, grade: :c),
    attempt("calculus", 4, grade: :a),
    attempt("statistics", 3, grade: :c),
    attempt("statistics", 3, grade: :c_minus),
    attempt("welding", 5),
  ])

  expect List.filled_by(5, at => case.refusal(at, on_file()))
    == [some(:retaken), none, none, some(:low_grade), some(:no_equivalence)]
  expect case.audit(on_file()).total == Split { required: 7, refused: 12 }
}

test "of two courses that suit one place, the one with more credits is used, however few more" {
  audit = case_of([attempt("calculus", 2.66), attempt("honors calculus", 2.67)]).audit(on_file())
  expect audit.total == Split { required: 2.67, refused: 2.66 }

  var case = case_of([attempt("calculus", 2.66), attempt("statistics", 2.67)])
  case.degree.places.truncate(1)
  expect case.audit(on_file()).total == Split { required: 2.67, elective: 2.66 }
}
