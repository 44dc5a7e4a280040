import ./records { Amount, Course, CourseId }

fn award(lines: [Size], counts_as: Str) -> Award {
  Award { course: lines[0], partners: lines[1..], counts_as }
}

// For each line, the lines that it's a duplicate of. The order of the awards mustn't matter.
fn winners(credits: [Amount], awards: [Award]) -> List<List<Size>> {
  course = Course { id: CourseId { college: "Elm", code: "Any" }, title: "Any", subject: "Any" }
  transcript = credits.map(it => Attempt { course, credits: it, grade: :a })
  found = [awards.map(it => it), awards.reversed()].map(ordered => {
    duplicates = duplicates_among(ordered, transcript)
    List.filled_by(credits.size, line => {
      duplicates.first_where(it => it.line == line).map(it => it.winner.courses()) else []
    })
  })

  expect found[0] == found[1]
  found[0]
}

expect duplicates_among([], []) == []

test "the most credits win, however few more, and of equals the first" {
  awards = [award([0], "X"), award([1], "X"), award([2], "X"), award([3], "Y")]
  expect winners([2.66, 2.67, 2.67, 9], awards) == [[1], [], [1], []]
  expect winners([0, 0, 0, 0], awards) == [[], [0], [0], []]
}

test "a set competes with all its credits, and stands where its first line does" {
  expect winners([3, 4, 2], [award([0, 2], "X"), award([1], "X")]) == [[], [0, 2], []]
  expect winners([3, 4, 1], [award([0, 2], "X"), award([1], "X")]) == [[], [0, 2], []]
  expect winners([4, 3, 1], [award([1, 2], "X"), award([0], "X")]) == [[], [0], [0]]
}

test "a set that loses keeps the courses that the winner has too" {
  expect winners([3, 1, 4], [award([0, 1], "X"), award([1, 2], "X")]) == [[1, 2], [], []]
  expect winners([3, 1, 1], [award([0, 1], "X"), award([0, 2], "X")]) == [[], [], [0, 1]]
}

test "a set is no duplicate of its own lecture, or of itself" {
  awards = [award([0], "X"), award([0, 1], "X"), award([0, 1], "X")]
  expect winners([3, each(0, 1)], awards) == [[], []]
}

test "a set that wins stays whole, though its lab is in another that loses" {
  awards = [award([0, 1], "X"), award([1, 2], "Y"), award([3], "X"), award([4], "Y")]
  expect winners([3, 1, each(2, 4), 5, 2], awards) == [[3], [], [], [], [1, 2]]
}

test "what's refused beats nobody, as another of our courses or apart from its set" {
  chain = [award([0], "X"), award([1], "X"), award([1], "Y"), award([2], "Y")]
  expect winners([5, 4, 3], chain) == [[], [0], []]
  with_set = [award([0], "X"), award([1, 3], "X"), award([1], "Y"), award([2], "Y")]
  expect winners([6, 4, 3, 1], with_set) == [[], [0], [], [0]]
}

test "a lecture that's accepted in its set still competes as another of our courses" {
  awards = [award([0, 1], "X"), award([0], "X"), award([0], "Y"), award([2], "Y")]
  expect winners([3, 1, 2], awards) == [[], [], [0]]
}

test "a course that counts as two of ours competes for both, and is a duplicate of the best" {
  awards = [award([0], "X"), award([0], "Y"), award([1], "X"), award([2], "Y")]
  expect winners([5, 3, 4], awards) == [[], [0], [0]]
  expect winners([2, 3, 4], awards) == [[2], [], []]
}
