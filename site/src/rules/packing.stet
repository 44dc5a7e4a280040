// Finds the best fit when some of the options are sets. Nothing here is proved, so fit.stet checks
// each answer.
//
// Sets that share courses make this a packing problem, which has no quick method. So it's cut into
// parts that can't affect each other, and each is solved as if a set used only one of its courses.
// If that answer uses a course twice, it's solved again with the set and without it.
import ./fit { Ceiling, Pairing, fills }
import ./network { Network, Use, worth_of }
import ./search

pub fn propose(options: [Pairing], weights: [Int], earlier: [Pairing]) -> (List<Pairing>, Ceiling) {
  set = options.first_where(it => it.is_set()) else {
    (fit, bottlenecks) = search.propose(options, weights, earlier)
    return (fit, :bottlenecks(bottlenecks))
  }

  places = places_linked_to(set, options)
  (near, near_ceiling) = pack(
    options.filter(it => places.has(it.place)),
    weights,
    earlier.filter(it => places.has(it.place)),
  )
  (far, far_ceiling) = propose(
    options.filter(it => not places.has(it.place)),
    weights,
    earlier.filter(it => not places.has(it.place)),
  )

  (near + far, :apart(places, near_ceiling, far_ceiling))
}

// Options are linked by a course or a place. Those that count as the same course of ours are
// offered the same places, so they're linked too.
fn places_linked_to(start: Pairing, options: [Pairing]) -> List<Size> {
  var places: List<Size> = [start.place], courses = List<Size>()
  loop {
    known = places.size + courses.size
    for option in options {
      if not places.has(option.place) {
        if not courses.any(course => option.uses(course)) { continue }
        places.push(option.place)
      }

      for course in option.courses() {
        if not courses.has(course) { courses.push(course) }
      }
    }

    if places.size + courses.size == known { return places }
  }
}

// The best fit so far, and what fits are judged by.
type Contest { weights: [Int], earlier: [Pairing], best: List<Pairing> }

// The earlier fit stands unless another beats it, so a trial that gains nothing moves no course.
fn pack(options: [Pairing], weights: [Int], earlier: [Pairing]) -> (List<Pairing>, Ceiling) {
  network = Network(options, weights, earlier)
  var contest = Contest { weights, earlier, best: earlier.filter(it => options.has(it)) }
  ceiling = contest.enter(network, network.uses)
  (take contest.best, ceiling)
}

// Each call decides on another set, so with n sets there are fewer than 2^(n + 1) calls.
fn Contest.enter(edit self, network: Network, uses: [Use]) -> Ceiling {
  (fit, bottlenecks) = network.fill(uses)
  if @score(fit) <= @score(@best) { return :bottlenecks(bottlenecks) }

  set = fit.first_where(it => it.is_set() and fit.count(other => it.overlaps(other)) > 1) else {
    @best = fit
    return :bottlenecks(bottlenecks)
  }

  unused = @enter(network, uses.filter(it => not it.pairing.has_courses_of(set)))
  used = @enter(network, uses.filter(it => not it.pairing.rivals(set)))
  :either(set, used, unused)
}

// The places, the credits, the places that are kept, which places they are, and which courses.
fn Contest.score(self, fit: [Pairing]) -> (Int, Int, Int, List<Int>, Int) {
  worths = fit.map(it => worth_of(it, @weights, @earlier))
  (
    fit.size,
    worths.sum(it => it.weight),
    fit.count(it => fills(@earlier, it.place)),
    fit.map(it => it.place).sorted().map(place => -place),
    worths.sum(it => it.preference),
  )
}
