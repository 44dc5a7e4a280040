import ../small_college { equivalence, small_records }

fn ranking(focus: Focus, tried: [Equivalence] = []) -> List<Text> {
  records = small_records()
  gaps = measure(lookalikes(records), Cohort(records).trying(tried).cohort)
  rank(gaps, records, focus)
    .map(gap => "{gap.equivalence.course.code}: {gap.spared()}, {gap.recovered()}")
}

expect ranking(Focus {}) == ["MTH 2: 2, 3.00", "PSY 1: 1, 4.00", "WRT 1: 1, 3.00"]

test "a major's ranking counts only its own students" {
  var focus = Focus {}
  focus.toggle(:major, "Psychology")
  expect ranking(focus) == ["PSY 1: 1, 4.00", "MTH 2: 1, 0.00"]
}

test "a gap goes once its course counts as one of ours, and shrinks once its place is filled" {
  tried = [equivalence("Elm", "PSY 1", "STAT 200"), equivalence("Oak", "WLD 1", "ENGL 101")]
  expect ranking(Focus {}, tried: tried) == ["MTH 2: 1, 3.00", "WRT 1: 0, 3.00"]
}
