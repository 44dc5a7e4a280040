// What it means to fit a student's courses into a degree, and why no other fit could do better.
// The search proposes a fit along with a ceiling on its size, and the small check here decides.
import ./awards { Award, Lines, overlap }
import ./packing

// One way to use a course or a set: it counts as one of our courses, and so fills a place in the
// degree, which is given by its position. The searches copy and compare a great many of these, so
// those for one award share it.
pub data Pairing { place: Size, award: Frozen<Award> }

// Something that a fit can use only once.
pub type Resource = line(Size) | equivalent(Text) | place(Size)

pub fn Pairing.needs(self, resource: Resource) -> Bool {
  match resource {
    :line(line) => @award.lines.has(line)
    :equivalent(code) => @award.counts_as == code
    :place(place) => @place == place
  }
}

pub fn clash(a: Pairing, b: Pairing) -> Bool {
  a.place == b.place
    or a.award.counts_as == b.award.counts_as
    or overlap(a.award.lines, b.award.lines)
}

// No course fills two places, no place is filled twice, and none of our courses is awarded twice.
// This doesn't call `clash`, so that a slip in the check can't change what it's checked for.
pub spec fn has_no_clash(fit: [Pairing]) -> Bool {
  every i, a in fit {
    every j, b in fit {
      i == j
        or (share_no_course(a, b) and a.place != b.place and a.award.counts_as != b.award.counts_as)
    }
  }
}

pub spec fn share_no_course(a: Pairing, b: Pairing) -> Bool {
  every line in a.award.lines { not b.award.lines.has(line) }
}

pub spec fn is_fit(fit: [Pairing], options: [Pairing]) -> Bool {
  has_no_clash(fit) and every pairing in fit { options.has(pairing) }
}

// Any course or set that counts as one of ours is offered every place that ours can fill.
pub spec fn is_even_handed(options: [Pairing]) -> Bool {
  every a in options {
    every b in options {
      a.award.counts_as != b.award.counts_as or options.has(Pairing { ..a, place: b.place })
    }
  }
}

pub fn fills(fit: [Pairing], place: Size) -> Bool {
  claim result == any pairing in fit { pairing.place == place }

  fit.any(pairing => pairing.place == place)
}

// Fills as many places as the options allow. Of the fits that do, it picks one whose courses have
// the most credits, then keeps the most places that `earlier` filled, and then prefers the first
// places. Some of `earlier` may no longer be options.
pub fn best_fit(options: [Pairing], credits: [Int], earlier: [Pairing]) -> List<Pairing> {
  // The search relies on these, and could fail its check without them.
  proved require has_no_clash(earlier) and is_even_handed(options)
  proved require every option in options {
    every line in option.award.lines { line < credits.size }
  }

  claim is_fit(result, options)
  claim every other: List<Pairing> {
    if is_fit(other, options) { other.size <= result.size }
  }

  (fit, ceiling) = packing.propose(options, credits, earlier)
  if not is_valid(fit, options) { panic("the search used something twice") }
  if height(ceiling) > fit.size or not options.all(it => is_under(it, ceiling)) {
    panic("the search can't show that its fit is the largest")
  }

  prove every other: List<Pairing> {
    if is_fit(other, options) { other.size <= fit.size }
  } by {
    no_fit_is_higher(other, ceiling)
  }

  fit
}

pub fn is_valid(fit: [Pairing], options: [Pairing]) -> Bool {
  claim result == is_fit(fit, options)

  for at, pairing in fit {
    if not options.has(pairing) or fit[..at].any(other => clash(other, pairing)) { return false }
  }

  true
}

// A reason that no fit can fill more than some number of places.
pub type Ceiling =
  // Every option needs one of these.
  | bottlenecks(List<Resource>)
  // A fit is its pairings at these places, and the rest.
  | apart(places: List<Size>, inside: Ceiling, outside: Ceiling)
  // A fit uses this set's courses together, or it doesn't.
  | either(set: Lines, used: Ceiling, unused: Ceiling)

fn height(ceiling: Ceiling) -> Int {
  match ceiling {
    :bottlenecks(bottlenecks) => bottlenecks.size
    :apart(_, inside, outside) => height(inside) + height(outside)
    :either(_, used, unused) => max(height(used), height(unused))
  }
}

fn is_under(option: Pairing, ceiling: Ceiling) -> Bool {
  match ceiling {
    :bottlenecks(bottlenecks) => bottlenecks.any(resource => option.needs(resource))
    :apart(places, inside, outside) => if places.has(option.place) {
      is_under(option, inside)
    } else {
      is_under(option, outside)
    }
    :either(set, used, unused) => {
      if not overlap(option.award.lines, set) {
        is_under(option, used) and is_under(option, unused)
      } else if option.award.lines == set {
        is_under(option, used)
      } else {
        is_under(option, unused)
      }
    }
  }
}

proof fn no_fit_is_higher(fit: [Pairing], ceiling: Ceiling) {
  require has_no_clash(fit) and every pairing in fit { is_under(pairing, ceiling) }
  claim fit.size <= height(ceiling)

  match ceiling {
    :bottlenecks(bottlenecks) => bottlenecks_limit_every_fit(fit, bottlenecks)
    :apart(places, inside, outside) => {
      no_fit_is_higher(fit.filter(it => places.has(it.place)), inside)
      no_fit_is_higher(fit.filter(it => not places.has(it.place)), outside)
    }
    :either(set, used, unused) => {
      if fit.any(it => it.award.lines == set) {
        no_fit_is_higher(fit, used)
      } else {
        no_fit_is_higher(fit, unused)
      }
    }
  }
}

spec fn first_needed(pairing: Pairing, bottlenecks: [Resource]) -> Int {
  bottlenecks.find_where(resource => pairing.needs(resource)) else -1
}

// Each pairing of a fit takes a bottleneck of its own, so there can't be more pairings than those.
proof fn bottlenecks_limit_every_fit(fit: [Pairing], bottlenecks: [Resource]) {
  require has_no_clash(fit) and every it in fit { bottlenecks.any(resource => it.needs(resource)) }
  claim fit.size <= bottlenecks.size

  pigeonhole_in_range(fit, pairing => first_needed(pairing, bottlenecks), 0, bottlenecks.size)
}
