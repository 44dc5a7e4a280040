import random
import ./plain_fit { Route, plain_best }

fn pairing(lines: Lines, counts_as: Str, place: Size) -> Pairing {
  Pairing { award: Frozen.of(Award { lines, counts_as }), place }
}

expect best_fit([], [], []) == []

test "a flexible course moves over for one that fits only one place" {
  options = [pairing([0], "A", 0), pairing([0], "A", 1), pairing([1], "B", 0)]
  fit = best_fit(options, [4, 3], []).sorted_by(it => it.award.lines[0])
  expect fit == [pairing([0], "A", 1), pairing([1], "B", 0)]
}

test "two courses that count as the same one fill one place, and the one with more credits is used" {
  options = [pairing([0], "A", 0), pairing([0], "A", 1), pairing([1], "A", 0), pairing([1], "A", 1)]
  expect best_fit(options, [3, 4], []) == [pairing([1], "A", 0)]
}

test "a place that was filled is kept, though an earlier one could now be filled instead" {
  options = [pairing([0], "A", 0), pairing([0], "B", 1)]
  expect best_fit(options, [3], []) == [pairing([0], "A", 0)]
  expect best_fit(options, [3], [pairing([0], "B", 1)]) == [pairing([0], "B", 1)]
}

type Few = Int where 0 <= it < 6

fn widened(pairs: [(Few, Few)]) -> List<(Int, Int)> { pairs.map(((a, b)) => (Int(a), Int(b))) }

fn options_from(equivalences: [(Int, Int)], listings: [(Int, Int)]) -> List<Pairing> {
  var options = List<Pairing>()
  for (course, code) in equivalences {
    for (listed, place) in listings {
      option = pairing([course], "{code}", place)
      if listed == code and not options.has(option) { options.push(option) }
    }
  }

  options
}

// Tries every fit, and returns the most places and then the most credit.
fn exhaustive_best(options: [Pairing], credits: [Int]) -> (Int, Int) {
  first = options.first() else return (0, 0)
  (places, credit) = exhaustive_best(options.filter(other => not clash(first, other)), credits)
  taken = (places + 1, credit + credits[first.award.lines[0]])
  skipped = exhaustive_best(options[1..], credits)
  if taken > skipped { taken } else { skipped }
}

test "a fit and a refit are as good as the best that trying everything finds" (
  equivalences: [(Few, Few); 9],
  listings: [(Few, Few); 10],
  sizes: [Few; 6],
  added: Few,
) {
  credits = sizes.map(size => Int(size))
  var fit = List<Pairing>()
  for known in [8 - added, 9] {
    options = options_from(widened(equivalences[..known]), widened(listings))
    fit = best_fit(options, credits, fit)
    expect (fit.size, fit.sum(it => credits[it.award.lines[0]]))
      == exhaustive_best(options, credits)
  }
}

fn routes_in(options: [Pairing]) -> List<Route> {
  options.map(it => (Int(it.award.lines[0]), it.award.counts_as, Int(it.place)))
}

test "the plain model finds what trying everything does" (
  equivalences: [(Few, Few); 9],
  listings: [(Few, Few); 10],
  sizes: [Few; 6],
) {
  options = options_from(widened(equivalences), widened(listings))
  credits = sizes.map(size => Int(size))
  expect plain_best(routes_in(options), course => credits[course], _ => 0)
    == exhaustive_best(options, credits)
}

// Of two sets of places, this makes the one with the first place that they differ in worth more.
fn priority(place: Int, places: Int) -> Int { 1 << (places - place) }

test "a student of real size gets the best fit after each of many trials" (seed: Int) {
  set_time_limit(120s)

  var rng = random.new(seed)
  (courses, codes, places) = (rng.between(15, 30), rng.between(10, 40), rng.between(15, 30))
  credits = List.filled_by(courses, _ => rng.below(6))

  // Some degrees list a course or two for each place, and others many.
  most_listed = rng.between(1, 6)
  var listings = List<(Int, Int)>(), equivalences = List<(Int, Int)>(), fit = List<Pairing>()
  for place in 0..places {
    for _ in 0..rng.between(1, most_listed) { listings.push((rng.below(codes), place)) }
  }

  for trial in 0..30 {
    // The first round is what's on file.
    for _ in 0..if trial == 0 { rng.below(2 * courses) } else { 1 } {
      equivalences.push((rng.below(courses), rng.below(codes)))
    }

    options = options_from(equivalences, listings)
    earlier = replace(edit fit, [])
    fit = best_fit(options, credits, earlier)
    routes = routes_in(options)
    expect (fit.size, fit.sum(it => credits[it.award.lines[0]]))
      == plain_best(routes, course => credits[course], _ => 0)

    // The places that were filled come before all others, and then the first in the degree do.
    worths =
      List.filled_by(places, at => priority(if fills(earlier, at) { -1 } else { at }, places))
    expect (fit.size, fit.sum(it => worths[it.place]))
      == plain_best(routes, _ => 0, place => worths[place])
  }
}

test "a hundred courses all move over, to make room for one more" {
  // Each course suits its own place and the next. The newcomer suits only the first.
  chain = List
    .filled_by(100, at => at)
    .flat_map(at => [pairing([at], "{at}", at), pairing([at], "{at}", at + 1)])
  credits = List.filled(101, 3)
  earlier = best_fit(chain, credits, [])
  expect earlier.size == 100 and earlier.all(it => it.place == it.award.lines[0])
  fit = best_fit(chain + [pairing([100], "new", 0)], credits, earlier)
  expect fit.size == 101 and fit.all(it => it.place == (it.award.lines[0] + 1) % 101)
}

test "a refit that gains nothing leaves the courses where they were" {
  earlier = [pairing([1], "B", 0)]
  options = [pairing([0], "A", 0), pairing([1], "A", 0), pairing([1], "B", 0)]
  expect best_fit(options, [3, 3], earlier) == earlier
}

test "a set is used for its credit, but is broken up if its courses can fill more places" {
  (whole, lecture, lab) = (pairing([0, 1], "A", 2), pairing([0], "B", 0), pairing([1], "C", 1))
  expect best_fit([lecture, whole], [3, 1], [lecture]) == [whole]
  expect best_fit([lecture, lab, whole], [3, 1], [whole]).sorted_by(it => it.place)
    == [lecture, lab]
}

test "a set that's no longer an option hands its advantage in a tie to its first course" {
  options = [pairing([0], "A", 0), pairing([1], "B", 0), pairing([2], "C", 0)]
  expect best_fit(options, [3, 3, 3], [pairing([1, 2], "D", 0)]) == [options[1]]
}

test "of three sets that each share a course with the others, one is used" {
  options = [pairing([0, 1], "A", 0), pairing([1, 2], "B", 1), pairing([0, 2], "C", 2)]
  expect best_fit(options, [1, 2, 3], []) == [options[1]]
  expect best_fit(options, [1, 1, 1], []) == [options[0]]
  expect best_fit(options, [1, 1, 1], [options[2]]) == [options[2]]
}

// Each entry is some courses, and a code that they count as together.
fn options_for(entries: [(List<Size>, Int)], listings: [(Int, Int)]) -> List<Pairing> {
  entries.flat_map(((courses, code)) => {
    listings.filter(it => it.0 == code).map(it => pairing(courses, "{code}", it.1))
  })
}

// What README.md judges a fit by, in order.
fn merit(fit: [Pairing], credits: [Int], earlier: [Pairing]) -> List<Int> {
  [
    fit.size,
    fit.sum(it => it.award.lines.sum(line => credits[line])),
    fit.count(it => earlier.any(other => other.place == it.place)),
    fit.sum(it => priority(it.place, 30)),
    fit.count(it => earlier.any(other => other.award.lines == it.award.lines)),
    -fit.sum(it => Int(it.award.lines[0])),
  ]
}

fn every_fit(options: [Pairing]) -> List<List<Pairing>> {
  first = options.first() else return [[]]
  every_fit(options.filter(other => not clash(first, other))).map(rest => rest + [first])
    + every_fit(options[1..])
}

test "with sets, each fit is the best of all that there are, down to the last tie" (seed: Int) {
  var rng = random.new(seed)
  credits = List.filled_by(7, _ => rng.below(3))
  listings = List.filled_by(rng.between(4, 9), _ => (rng.below(6), rng.below(5)))
  var entries = List<(List<Size>, Int)>(), fit = List<Pairing>()
  for _ in 0..4 {
    for _ in 0..rng.between(1, 5) {
      size = if rng.chance(0.5) { 1 } else { rng.between(2, 4) }
      entries.push((rng.sample(List.filled_by(7, at => Size(at)), size).sorted(), rng.below(6)))
    }

    options = options_for(entries, listings)
    earlier = replace(edit fit, [])
    fit = best_fit(options, credits, earlier)
    expect merit(fit, credits, earlier)
      == every_fit(options).map(it => merit(it, credits, earlier)).max()
  }
}

test "twelve sets are fitted when every course could fill any place" {
  set_time_limit(120s)

  places = each(6, 12, 18, 24)
  var entries = List<(List<Size>, Int)>()
  for lecture in 0..24 by 2 {
    entries.push(([lecture], lecture))
    entries.push(([lecture + 1], lecture + 1))
    entries.push(([lecture, lecture + 1], 24 + lecture / 2))
  }

  listings = List.filled_by(36 * places, at => (at % 36, at / 36))
  credits = List.filled_by(24, at => if at % 2 == 0 { 3 } else { 1 })
  fit = best_fit(options_for(entries, listings), credits, [])
  expect merit(fit, credits, [])[..2] == [places, 4 * min(places, 12)]
}
