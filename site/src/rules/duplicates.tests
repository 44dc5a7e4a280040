import ../builders { at_elm, attempt, case_of }
import ./audit { Audit }
import ./awards { Lines }
import ./equivalences { Equivalences }
import ./reasons { winner_over }
import ./records { Amount, Attempt }

fn award(lines: Lines, counts_as: Str) -> Award { Award { lines, counts_as } }

// Each course's code is its position in the transcript.
fn passes(credits: [Amount]) -> List<Attempt> {
  List.filled_by(credits.size, line => attempt("{line}", credits[line]))
}

fn on_file(awards: [Award]) -> Equivalences {
  Equivalences(awards.map(it => at_elm(it.lines.map(line => "{line}"), it.counts_as)))
}

// For each line, the lines that it's a duplicate of. The order of the awards mustn't matter.
fn winners(credits: [Amount], awards: [Award]) -> List<List<Size>> {
  case = case_of(passes(credits), [])
  found = [on_file(awards), on_file(awards.reversed())].map(equivalences => {
    audit = Audit(case, equivalences)
    List.filled_by(credits.size, line => {
      winner_over(case, line, audit, equivalences).map(it => it.lines) else []
    })
  })

  expect found[0] == found[1]
  found[0]
}

expect winners([], []) == []

test "the most credits win, however few more, and of equals the first" {
  awards = [award([0], "X"), award([1], "X"), award([2], "X"), award([3], "Y")]
  expect winners([2.66, 2.67, 2.67, 9], awards) == [[1], [], [1], []]
  expect winners([0, 0, 0, 0], awards) == [[], [0], [0], []]
}

test "a set competes with all its credits, and stands where its first line does" {
  expect winners([3, 4, 2], [award([0, 2], "X"), award([1], "X")]) == [[], [0, 2], []]
  expect winners([3, 4, 1], [award([0, 2], "X"), award([1], "X")]) == [[], [0, 2], []]
  expect winners([4, 3, 1], [award([1, 2], "X"), award([0], "X")]) == [[], [0], [0]]
}

test "a set that loses keeps the courses that the winner has too" {
  expect winners([3, 1, 4], [award([0, 1], "X"), award([1, 2], "X")]) == [[1, 2], [], []]
  expect winners([3, 1, 1], [award([0, 1], "X"), award([0, 2], "X")]) == [[], [], [0, 1]]
}

test "a set is no duplicate of its own lecture, or of itself" {
  awards = [award([0], "X"), award([0, 1], "X"), award([0, 1], "X")]
  expect winners([3, each(0, 1)], awards) == [[], []]
}

test "a set that wins stays whole, though its lab is in another that loses" {
  awards = [award([0, 1], "X"), award([1, 2], "Y"), award([3], "X"), award([4], "Y")]
  expect winners([3, 1, each(2, 4), 5, 2], awards) == [[3], [], [], [], [1, 2]]
}

test "a course that loses one of ours may win another, by itself or apart from its set" {
  chain = [award([0], "X"), award([1], "X"), award([1], "Y"), award([2], "Y")]
  expect winners([5, 4, 3], chain) == [[], [], [1]]
  with_set = [award([0], "X"), award([1, 3], "X"), award([1], "Y"), award([2], "Y")]
  expect winners([6, 4, 3, 1], with_set) == [[], [], [1], [0]]
}

test "a lecture that's accepted in its set leaves another of our courses to a course that needs it" {
  awards = [award([0, 1], "X"), award([0], "X"), award([0], "Y"), award([2], "Y")]
  expect winners([3, 1, 2], awards) == [[], [], []]
}

test "a course that counts as two of ours takes one, or is a duplicate of the best" {
  awards = [award([0], "X"), award([0], "Y"), award([1], "X"), award([2], "Y")]
  expect winners([5, 3, 4], awards) == [[], [0], []]
  expect winners([2, 3, 4], awards) == [[2], [], []]
}

test "where ways tie, the most credits choose first, and take the first of ours by its code" {
  awards = [award([0], "X"), award([0], "Y"), award([1], "X"), award([2], "Y")]
  expect winners([5, 3, 3], awards) == [[], [0], []]
}

test "but before them, what's in the best fit keeps what it meets a requirement as" {
  awards = [award([0], "X"), award([0], "Y"), award([1], "X"), award([2], "Y")]
  audit = Audit(case_of(passes([5, 3, 3]), [["Y"]]), on_file(awards))
  expect audit.awarded == [award([0], "Y"), award([1], "X")] and audit.total.required == 5
}

test "a requirement comes before credit, which only a set can make it cost" {
  awards = [award([0, 1], "X"), award([0], "Y"), award([2], "X")]
  expect Audit(case_of(passes([3, 4, 1]), [["X"]]), on_file(awards)).total.refused == 1
  expect Audit(case_of(passes([3, 4, 1]), [["X"], ["Y"]]), on_file(awards)).total.refused == 4
}

test "in a trial, the first of equals wins though the other met the requirement" {
  case = case_of(passes([3, 3]), [["Y"], ["X"]])
  earlier = Audit(case, on_file([award([1], "X")])).fit
  expect Audit(case, on_file([award([1], "X"), award([0], "X")]), earlier: earlier).fit
    == [Pairing { award: Frozen.of(award([0], "X")), place: 1 }]
}

test "in a trial, courses keep the requirements that they met, though a new fit would meet others" {
  case = case_of(passes([4, 3]), [["X"], ["Y"], ["Z"]])
  awards = [award([0], "Y"), award([1], "Y"), award([1], "Z")]
  earlier = Audit(case, on_file(awards)).fit
  with_trial = on_file(awards + [award([0], "X")])
  expect Audit(case, with_trial).fit.map(it => it.place).sorted() == [0, 1]
  expect Audit(case, with_trial, earlier: earlier).fit.map(it => it.place).sorted() == [1, 2]
}

test "forty courses are settled when each counts as many of ours" {
  set_time_limit(120s)

  // The heavy ones would all meet a requirement, but ten light ones count as nothing else.
  codes = List.filled_by(40, at => "C {at}")
  awards = List.filled_by(40, line => Size(line)).flat_map(line => {
    codes[..if line < 30 { 40 } else { 15 }].map(code => award([line], code))
  })

  credits = List.filled(30, Amount(4)) + List.filled(10, Amount(1))
  total = Audit(case_of(passes(credits), codes[..15].map(code => [code])), on_file(awards)).total
  expect (total.required, total.refused) == (30, 0)
}
