import ../builders { at_elm, equivalence }
import ../small_college { small_records }

test "a plan keeps, in order, what these files have both courses of and haven't on file" {
  kept: List<Equivalence> = [
    equivalence("Oak", "WLD 1", none), equivalence("Elm", "MTH 1", "STAT 200"),
  ]
  dropped: List<Equivalence> = [
    equivalence("Ash", "MTH 2", "STAT 200"),
    equivalence("Elm", "MTH 2", "STAT 999"),
    equivalence("Elm", "MTH 1", "MATH 151"),
    equivalence("Elm", "MTH 1", none),
  ]

  expect Plan { tried: dropped + kept }.within(small_records()) == Plan { tried: kept }
  expect Plan { ruled_out: dropped + kept }.within(small_records()) == Plan { ruled_out: kept }
}

test "a set applies only to files that have all of its courses" {
  (known, unknown) = (at_elm(["MTH 1", "ART 1"], none), at_elm(["MTH 1", "MTH 9"], none))
  expect Plan { tried: [unknown, known] }.within(small_records()) == Plan { tried: [known] }
}

test "a set is the same trial in any order" {
  var plan = Plan { ruled_out: [at_elm(["A", "B"], "X"), at_elm(["A"], "X")] }
  for codes in [["B", "A"], ["A", "B"]] { plan.add_trial(at_elm(codes.map(it => Text(it)), "X")) }
  expect plan == Plan { tried: [at_elm(["B", "A"], "X")], ruled_out: [at_elm(["A"], "X")] }
}
