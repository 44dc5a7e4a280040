// What it means to fit a student's courses into a degree, and why no other fit could do better.
// The search proposes a fit along with its bottlenecks, and the small check here decides.
import ./search

// One way to use a course: it counts as one of our courses, and so fills a place in the degree.
// `course` is a position in the transcript, and `place` is a position in the degree.
pub data Pairing { course: Size, counts_as: Text, place: Size }

// Something that a fit can use only once.
pub type Resource = course(Size) | equivalent(Text) | place(Size)

pub fn Pairing.needs(self, resource: Resource) -> Bool {
  match resource {
    :course(course) => @course == course
    :equivalent(code) => @counts_as == code
    :place(place) => @place == place
  }
}

pub fn clash(a: Pairing, b: Pairing) -> Bool {
  a.course == b.course or a.counts_as == b.counts_as or a.place == b.place
}

// No course fills two places, no place is filled twice, and none of our courses is awarded twice.
// This doesn't call `clash`, so that a slip in the check can't change what it's checked for.
pub spec fn has_no_clash(fit: [Pairing]) -> Bool {
  every i, a in fit {
    every j, b in fit {
      i == j or (a.course != b.course and a.place != b.place and a.counts_as != b.counts_as)
    }
  }
}

pub spec fn is_fit(fit: [Pairing], options: [Pairing]) -> Bool {
  has_no_clash(fit) and every pairing in fit { options.has(pairing) }
}

// Any course that counts as one of ours is offered every place that ours can fill.
spec fn is_even_handed(options: [Pairing]) -> Bool {
  every a in options {
    every b in options {
      a.counts_as != b.counts_as or options.has(Pairing { ..a, place: b.place })
    }
  }
}

pub fn fills(fit: [Pairing], place: Size) -> Bool {
  claim result == any pairing in fit { pairing.place == place }

  fit.any(pairing => pairing.place == place)
}

// Fills as many places as the options allow, including every place that `earlier` filled. Of the
// fits that do, it picks one whose courses weigh the most, and then prefers the first places.
pub fn best_fit(options: [Pairing], weights: [Int], earlier: [Pairing]) -> List<Pairing> {
  // The search relies on these, and could fail its check without them.
  proved require is_fit(earlier, options) and is_even_handed(options)
  proved require every option in options { option.course < weights.size }

  claim is_fit(result, options)
  claim every rival: List<Pairing> {
    if is_fit(rival, options) { rival.size <= result.size }
  }

  claim every pairing in earlier { fills(result, pairing.place) }

  (fit, bottlenecks) = search.propose(options, weights, earlier)
  if not is_valid(fit, options) { panic("the search used something twice") }
  if bottlenecks.size > fit.size or not all_need_one_of(options, bottlenecks) {
    panic("the search can't show that its fit is the largest")
  }

  if not earlier.all(pairing => fills(fit, pairing.place)) { panic("the search gave up a place") }

  prove every rival: List<Pairing> {
    if is_fit(rival, options) { rival.size <= fit.size }
  } by {
    bottlenecks_limit_every_fit(rival, options, bottlenecks)
  }

  fit
}

fn is_valid(fit: [Pairing], options: [Pairing]) -> Bool {
  claim result == is_fit(fit, options)

  for at, pairing in fit {
    if not options.has(pairing) or fit[..at].any(other => clash(other, pairing)) { return false }
  }

  true
}

fn all_need_one_of(options: [Pairing], bottlenecks: [Resource]) -> Bool {
  options.all(option => bottlenecks.any(resource => option.needs(resource)))
}

spec fn first_needed(pairing: Pairing, bottlenecks: [Resource]) -> Int {
  bottlenecks.find_where(resource => pairing.needs(resource)) else -1
}

// Each pairing of a fit takes a bottleneck of its own, so there can't be more pairings than those.
proof fn bottlenecks_limit_every_fit(fit: [Pairing], options: [Pairing], bottlenecks: [Resource]) {
  require is_fit(fit, options) and all_need_one_of(options, bottlenecks)
  claim fit.size <= bottlenecks.size

  pigeonhole_in_range(fit, pairing => first_needed(pairing, bottlenecks), 0, bottlenecks.size)
}
