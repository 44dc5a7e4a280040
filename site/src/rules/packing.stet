// Finds the best fit when some of the options are sets. Nothing here is proved, so fit.stet checks
// each answer.
//
// Sets that share courses make this a packing problem, which has no quick method. So it's cut into
// parts that can't affect each other, and each is solved as if a course could be used twice. If
// that answer does use one twice, it's solved again with the set and without it.
import ./awards { credits_on, is_set }
import ./fit { Ceiling, Pairing, Resource, fills }
import ./network { Network }
import ./search

pub fn propose(options: [Pairing], credits: [Int], earlier: [Pairing]) -> (List<Pairing>, Ceiling) {
  pack(options, credits, earlier, true)
}

// The same fit, for a caller that knows how large it has to be.
pub fn fit_alone(options: [Pairing], credits: [Int], earlier: [Pairing]) -> List<Pairing> {
  pack(options, credits, earlier, false).0
}

fn pack(
  options: [Pairing],
  credits: [Int],
  earlier: [Pairing],
  must_show: Bool,
) -> (List<Pairing>, Ceiling) {
  if options.is_empty() { return ([], :bottlenecks([])) }
  if not options.any(it => is_set(it.award.lines)) {
    (fit, bottlenecks) = search.propose(options, credits, earlier)
    return (fit, :bottlenecks(bottlenecks))
  }

  network = Network(options, credits, earlier.map(it => it.award.lines))
  parts = parts_of(network)
  packed = parts.flat_map(it => it.places)
  var (fit, ceiling) = propose(
    options.filter(it => not packed.has(it.place)),
    credits,
    earlier.filter(it => not packed.has(it.place)),
  )
  for part in parts {
    (best, inside) = part.pack(network, options, credits, earlier, must_show)
    fit += best
    ceiling = :apart(part.places, inside, ceiling)
  }

  (fit, ceiling)
}

// Some uses, and the places that they compete for.
data Part { uses: List<Size>, places: List<Size> }

// Just the parts that have a set in them.
fn parts_of(network: Network) -> List<Part> {
  var parts = List<Part>()
  for use in network.ranked {
    if not is_set(network.uses[use].lines) or parts.any(it => it.uses.has(use)) { continue }
    (uses, places) = network.linked_to(use)
    parts.push(Part { uses, places })
  }

  parts
}

fn Part.pack(
  self,
  network: Network,
  options: [Pairing],
  credits: [Int],
  earlier: [Pairing],
  must_show: Bool,
) -> (List<Pairing>, Ceiling) {
  kept = earlier.filter(it => @places.has(it.place))
  var packer = Packer(network, @places, credits, kept, kept.all(it => options.has(it)))
  ceiling = packer.enter(@uses, must_show)
  best = packer.best else return (kept, ceiling)
  (network.fit_by_uses(best.chosen, network.filled_by(best.chosen, packer.places)), ceiling)
}

// What settles a tie in size and credit: the places that are kept, which places they are, and which
// courses.
type Tie = (Int, List<Int>, Int)
data Best { chosen: List<Size>, tie: Tie? = none }

// `places` begins with those that were filled, which are `kept`. `worth` is the size and the credit
// of the best fit so far. If the earlier fit is still allowed, it stands until there's a `best`
// that beats it, so a trial that gains nothing moves no course.
type Packer {
  network: read Network,
  credits: [Int],
  places: List<Size>,
  kept: List<Size>,
  best: Best? = none,
  worth: (Int, Int),
}

fn Packer.new(
  network: Network,
  places: [Size],
  credits: [Int],
  earlier: [Pairing],
  is_allowed: Bool,
) -> Packer {
  kept = places.filter(place => fills(earlier, place))
  credit = earlier.sum(it => credits_on(it.award.lines, credits))
  Packer {
    network,
    credits,
    places: kept + places.filter(place => not kept.has(place)),
    kept,
    worth: if is_allowed { (earlier.size, credit) } else { (-1, 0) },
  }
}

// Each call decides on another set, so with n sets there are fewer than 2^(n + 1) calls. If it
// `must_show`, it returns why no fit from these uses is larger than the best.
fn Packer.enter(edit self, uses: [Size], must_show: Bool) -> Ceiling {
  // Counting lines and places is quickest. A rough fit, which may use a course twice, says more.
  (anchors, all_credit) = @anchors(uses)
  most = min(anchors.size, @places.size)
  if @may_be_beaten((most, all_credit), none) {
    (chosen, chairs) = @network.choose(uses, @places.size)
    rough = (Int(chosen.size), chosen.sum(use => @network.uses[use].credits))
    capped = (min(rough.0, most), min(rough.1, all_credit))
    if @may_be_beaten(capped, if capped == rough { chosen } else { none }) {
      if @clashing_set(chosen) is some(set) {
        overlapping = @network.uses[set].overlapping

        // The branches needn't show anything if the best fit is already as large as any here.
        is_open = must_show and capped.0 > @worth.0
        unused = @enter(uses.filter(use => use != set), is_open)
        used = @enter(uses.filter(use => not overlapping.has(use)), is_open)
        if capped.0 > @worth.0 { return :either(@network.uses[set].lines, used, unused) }
      } else {
        (@worth, @best) = (rough, Best { chosen })
      }
    }

    if must_show and most > @worth.0 {
      return :bottlenecks(@network.bottlenecks(uses, chosen, chairs))
    }
  }

  if not must_show { return :bottlenecks([]) }
  if anchors.size == most {
    return :bottlenecks(anchors.map(line => Resource.line(line)))
  }

  :bottlenecks(@places.map(place => Resource.place(place)))
}

fn Packer.clashing_set(self, chosen: [Size]) -> Size? {
  chosen.first_where(use => {
    is_set(@network.uses[use].lines) and @network.uses[use].overlapping.any(it => chosen.has(it))
  })
}

// Returns some lines that every use needs one of, and the credit of all the lines that they need.
fn Packer.anchors(self, uses: [Size]) -> (List<Size>, Int) {
  var roles: List<Role> = @credits.map(_ => Role.unused), anchors = List<Size>(), credit = 0
  for are_sets in [false, true] {
    for use in uses {
      lines = @network.uses[use].lines
      if is_set(lines) != are_sets { continue }
      var is_anchored = false
      for line in lines {
        match roles[line] {
          :unused => {
            roles[line] = :used
            credit += @credits[line]
          }
          :used => {}
          :anchor => is_anchored = true
        }
      }

      if not is_anchored {
        roles[lines[0]] = :anchor
        anchors.push(lines[0])
      }
    }
  }

  (anchors, credit)
}

type Role = unused | used | anchor

// Whether the best fit might lose to one that's worth `worth` at most. If `chosen` is given, no fit
// that's worth so much does better than it in a tie.
fn Packer.may_be_beaten(edit self, worth: (Int, Int), chosen: [Size]?) -> Bool {
  if worth != @worth { return worth > @worth }
  best = @best else return false
  challenge = @tie_of(chosen else return true)
  tie = best.tie else @tie_of(best.chosen)
  @best = Best { chosen: best.chosen, tie }
  challenge > tie
}

fn Packer.tie_of(self, chosen: [Size]) -> Tie {
  filled = @network.filled_by(chosen, @places)
  (
    filled.count(place => @kept.has(place)),
    filled.sorted().map(place => -place),
    chosen.sum(use => @network.uses[use].preference),
  )
}
