import random
import ./plain_fit { Way, plain_best }

fn pairing(course: Size, counts_as: Str, place: Size) -> Pairing {
  Pairing { course, counts_as, place }
}

expect best_fit([], [], []) == []

test "a flexible course moves over for one that fits only one place" {
  options = [pairing(0, "A", 0), pairing(0, "A", 1), pairing(1, "B", 0)]
  fit = best_fit(options, [4, 3], []).sorted_by(it => it.course)
  expect fit == [pairing(0, "A", 1), pairing(1, "B", 0)]
}

test "two courses that count as the same one fill one place, and the heavier is used" {
  options = [pairing(0, "A", 0), pairing(0, "A", 1), pairing(1, "A", 0), pairing(1, "A", 1)]
  expect best_fit(options, [3, 4], []) == [pairing(1, "A", 0)]
}

test "a place that was filled is kept, though an earlier one could now be filled instead" {
  options = [pairing(0, "A", 0), pairing(0, "B", 1)]
  expect best_fit(options, [3], []) == [pairing(0, "A", 0)]
  expect best_fit(options, [3], [pairing(0, "B", 1)]) == [pairing(0, "B", 1)]
}

type Few = Int where 0 <= it < 6

fn widened(pairs: [(Few, Few)]) -> List<(Int, Int)> { pairs.map(((a, b)) => (Int(a), Int(b))) }

fn options_from(equivalences: [(Int, Int)], listings: [(Int, Int)]) -> List<Pairing> {
  var options = List<Pairing>()
  for (course, code) in equivalences {
    for (listed, place) in listings {
      option = pairing(course, "{code}", place)
      if listed == code and not options.has(option) { options.push(option) }
    }
  }

  options
}

// Tries every fit, and returns the most places and then the most weight.
fn exhaustive_best(options: [Pairing], weights: [Int]) -> (Int, Int) {
  first = options.first() else return (0, 0)
  (places, weight) = exhaustive_best(options.filter(other => not clash(first, other)), weights)
  taken = (places + 1, weight + weights[first.course])
  skipped = exhaustive_best(options[1..], weights)
  if taken > skipped { taken } else { skipped }
}

test "a fit and a refit are as good as the best that trying everything finds" (
  equivalences: [(Few, Few); 9],
  listings: [(Few, Few); 10],
  sizes: [Few; 6],
  added: Few,
) {
  weights = sizes.map(size => Int(size))
  var fit = List<Pairing>()
  for known in [8 - added, 9] {
    options = options_from(widened(equivalences[..known]), widened(listings))
    fit = best_fit(options, weights, fit)
    expect (fit.size, fit.sum(it => weights[it.course])) == exhaustive_best(options, weights)
  }
}

fn ways_in(options: [Pairing]) -> List<Way> {
  options.map(it => (Int(it.course), it.counts_as, Int(it.place)))
}

test "the plain model finds what trying everything does" (
  equivalences: [(Few, Few); 9],
  listings: [(Few, Few); 10],
  sizes: [Few; 6],
) {
  options = options_from(widened(equivalences), widened(listings))
  weights = sizes.map(size => Int(size))
  expect plain_best(ways_in(options), course => weights[course], _ => 0)
    == exhaustive_best(options, weights)
}

// Of two sets of places, this makes the one with the first place that they differ in worth more.
fn priority(place: Int, places: Int) -> Int { 1 << (places - place) }

test "a student of real size gets the best fit after each of many trials" (seed: Int) {
  set_time_limit(120s)

  var rng = random.new(seed)
  (courses, codes, places) = (rng.between(15, 30), rng.between(10, 40), rng.between(15, 30))
  weights = List.filled_by(courses, _ => rng.below(6))

  // Some degrees list a course or two for each place, and others many.
  most_listed = rng.between(1, 6)
  var listings = List<(Int, Int)>(), equivalences = List<(Int, Int)>(), fit = List<Pairing>()
  for place in 0..places {
    for _ in 0..rng.between(1, most_listed) { listings.push((rng.below(codes), place)) }
  }

  for trial in 0..30 {
    // The first round is what's on file.
    for _ in 0..if trial == 0 { rng.below(2 * courses) } else { 1 } {
      equivalences.push((rng.below(courses), rng.below(codes)))
    }

    options = options_from(equivalences, listings)
    earlier = replace(edit fit, [])
    fit = best_fit(options, weights, earlier)
    ways = ways_in(options)
    expect (fit.size, fit.sum(it => weights[it.course]))
      == plain_best(ways, course => weights[course], _ => 0)

    // The places that were filled come before all others, and then the first in the degree do.
    worths =
      List.filled_by(places, at => priority(if fills(earlier, at) { -1 } else { at }, places))
    expect (fit.size, fit.sum(it => worths[it.place]))
      == plain_best(ways, _ => 0, place => worths[place])
  }
}

test "a hundred courses all move over, to make room for one more" {
  // Each course suits its own place and the next. The newcomer suits only the first.
  chain = List
    .filled_by(100, at => at)
    .flat_map(at => [pairing(at, "{at}", at), pairing(at, "{at}", at + 1)])
  weights = List.filled(101, 3)
  earlier = best_fit(chain, weights, [])
  expect earlier.size == 100 and earlier.all(it => it.place == it.course)
  fit = best_fit(chain + [pairing(100, "new", 0)], weights, earlier)
  expect fit.size == 101 and fit.all(it => it.place == (it.course + 1) % 101)
}

test "a refit that gains nothing leaves the courses where they were" {
  earlier = [pairing(1, "B", 0)]
  options = [pairing(0, "A", 0), pairing(1, "A", 0), pairing(1, "B", 0)]
  expect best_fit(options, [3, 3], earlier) == earlier
}
