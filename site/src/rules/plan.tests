import ../small_college { equivalence, small_records }

test "a plan keeps, in order, what these files have both courses of and haven't on file" {
  kept: List<Equivalence> = [
    equivalence("Oak", "WLD 1", none), equivalence("Elm", "MTH 1", "STAT 200"),
  ]
  dropped: List<Equivalence> = [
    equivalence("Ash", "MTH 2", "STAT 200"),
    equivalence("Elm", "MTH 2", "STAT 999"),
    equivalence("Elm", "MTH 1", "MATH 151"),
    equivalence("Elm", "MTH 1", none),
  ]

  expect Plan { tried: dropped + kept }.within(small_records()) == Plan { tried: kept }
  expect Plan { ruled_out: dropped + kept }.within(small_records()) == Plan { ruled_out: kept }
}
