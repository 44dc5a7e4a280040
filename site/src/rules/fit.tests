fn pairing(course: Size, counts_as: Str, place: Size) -> Pairing {
  Pairing { course, counts_as, place }
}

expect best_fit([], [], []) == []

test "a flexible course moves over for one that fits only one place" {
  options = [pairing(0, "A", 0), pairing(0, "A", 1), pairing(1, "B", 0)]
  fit = best_fit(options, [4, 3], []).sorted_by(it => it.course)
  expect fit == [pairing(0, "A", 1), pairing(1, "B", 0)]
}

test "two courses that count as the same one fill one place, and the heavier is used" {
  options = [pairing(0, "A", 0), pairing(0, "A", 1), pairing(1, "A", 0), pairing(1, "A", 1)]
  expect best_fit(options, [3, 4], []) == [pairing(1, "A", 0)]
}

test "a place that was filled is kept, though an earlier one could now be filled instead" {
  options = [pairing(0, "A", 0), pairing(0, "B", 1)]
  expect best_fit(options, [3], []) == [pairing(0, "A", 0)]
  expect best_fit(options, [3], [pairing(0, "B", 1)]) == [pairing(0, "B", 1)]
}

type Few = Int where 0 <= it < 6

fn options_from(equivalences: [(Few, Few)], listings: [(Few, Few)]) -> List<Pairing> {
  var options = List<Pairing>()
  for (course, code) in equivalences {
    for (listed, place) in listings {
      option = pairing(course, "{code}", place)
      if listed == code and not options.has(option) { options.push(option) }
    }
  }

  options
}

// Tries every fit, and returns the most places and then the most weight.
fn exhaustive_best(options: [Pairing], weights: [Int]) -> (Int, Int) {
  first = options.first() else return (0, 0)
  (places, weight) = exhaustive_best(options.filter(other => not clash(first, other)), weights)
  taken = (places + 1, weight + weights[first.course])
  skipped = exhaustive_best(options[1..], weights)
  if taken > skipped { taken } else { skipped }
}

test "a fit and a refit are as good as the best that trying everything finds" (
  equivalences: [(Few, Few); 9],
  listings: [(Few, Few); 10],
  sizes: [Few; 6],
  added: Few,
) {
  weights = sizes.map(size => Int(size))
  var fit = List<Pairing>()
  for known in [8 - added, 9] {
    options = options_from(equivalences[..known], listings)
    fit = best_fit(options, weights, fit)
    expect (fit.size, fit.sum(it => weights[it.course])) == exhaustive_best(options, weights)
  }
}
