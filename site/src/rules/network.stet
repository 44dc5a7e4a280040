// Finds the best fit that there would be if each set used up only one of its courses, its anchor.
// No real fit is better, and if this one uses no course twice, it's a real one.
//
// A course may be worth more in a set than alone, which search.stet can't weigh. So this sends a
// flow from anchors through equivalents to places, each time by the path that's worth the most.
import ./fit { Pairing, Resource, fills }

// `preference` only settles a tie in weight.
pub data Worth { weight: Int = 0, preference: Int = 0 }
Worth is Ordered

// As in search.stet, what's in use already is preferred, and then what's first in the transcript.
pub fn worth_of(pairing: Pairing, weights: [Int], earlier: [Pairing]) -> Worth {
  was_used = earlier.any(it => it.has_courses_of(pairing))
  Worth {
    weight: weights[pairing.course] + pairing.partners.sum(course => weights[course]),
    preference: (if was_used { weights.size * weights.size } else { 0 }) - pairing.course,
  }
}

// `from` and `to` are positions in the list of nodes.
data Pipe { from: Size, to: Size, worth: Worth = Worth {} }

// A course or a set, counted as one of ours. The pairing's place is just the first that it suits.
pub type Use { pub readonly pairing: Pairing, pipe: Pipe }

// An equivalent has two nodes in a row, and one pipe between them, so that it's awarded once.
// `exits` has the places' nodes, with the most wanted first.
pub type Network {
  pub readonly uses: List<Use> = [],
  nodes: List<Resource> = [],
  pipes: List<Pipe> = [],
  exits: List<Size> = [],
}

pub fn Network.new(options: [Pairing], weights: [Int], earlier: [Pairing]) -> Network {
  var network = Network {}
  for option in options {
    equivalent = network.node_for(:equivalent(option.counts_as))
    onward = Pipe { from: equivalent + 1, to: network.node_for(:place(option.place)) }
    if not network.pipes.has(onward) { network.pipes.push(onward) }

    if network.uses.any(it => it.pipe.to == equivalent and it.pairing.has_courses_of(option)) {
      continue
    }

    from = network.node_for(:course(anchor_of(option, options, weights)))
    pipe = Pipe { from, to: equivalent, worth: worth_of(option, weights, earlier) }
    network.uses.push(Use { pairing: option, pipe })
  }

  exits = network.exits.sorted_by(node => {
    place = network.place_at(node)
    (not fills(earlier, place), place)
  })

  Network { ..network, exits }
}

// Any of a set's courses would do. The one that's most in demand leaves the fewest to use twice.
fn anchor_of(option: Pairing, options: [Pairing], weights: [Int]) -> Size {
  if not option.is_set() { return option.course }
  option.courses().max_by(course => (options.count(it => it.uses(course)), weights[course]))
    else panic("a set has courses")
}

fn Network.node_for(edit self, resource: Resource) -> Size {
  if @nodes.find(resource) is some(at) { return at }
  node = @nodes.size
  @nodes.push(resource)
  match resource {
    :course(_) => {}
    :equivalent(_) => {
      @nodes.push(resource)
      @pipes.push(Pipe { from: node, to: node + 1 })
    }
    :place(_) => @exits.push(node)
  }

  node
}

fn Network.place_at(self, node: Size) -> Size {
  :place(place) = @nodes[node] else panic("an exit is a place")
  place
}

// Returns the best fit from just these uses, and as many bottlenecks as it has pairings. Every use
// needs one of those, whichever place it fills.
pub fn Network.fill(self, uses: [Use]) -> (List<Pairing>, List<Resource>) {
  var pipes = uses.map(it => it.pipe) + @pipes, open = copy @exits
  var starts: List<Path?> = List.filled(@nodes.size, none)
  for it in uses {
    starts[it.pipe.from] = Path { worth: Worth {}, last_pipe: none }
  }

  var paths = best_paths(starts, pipes)
  while best_exit(open, paths) is some(at) {
    start = turn_round(open.remove(at), paths, edit pipes)
    starts[start] = none
    paths = best_paths(starts, pipes)
  }

  var fit = List<Pairing>(), bottlenecks = List<Resource>()
  for at, it in uses {
    if pipes[at] == it.pipe { continue }
    exit = pipes.first_where(pipe => pipe.to == it.pipe.to + 1 and pipe.from != it.pipe.to)?.from
      else panic("the flow ends at a place")
    fit.push(Pairing { ..it.pairing, place: @place_at(exit) })

    // That's the furthest part of it that an unused anchor can get to, or else its own anchor.
    reached = [exit, it.pipe.to].first_where(node => paths[node] is not none)
    bottlenecks.push(@nodes[reached else it.pipe.from])
  }

  (fit, bottlenecks)
}

// The best way to a node from any anchor that's unused.
data Path { worth: Worth, last_pipe: Size? }

fn best_paths(take paths: List<Path?>, pipes: [Pipe]) -> List<Path?> {
  loop {
    var is_settled = true
    for at, pipe in pipes {
      so_far = paths[pipe.from]?.worth else continue
      worth = Worth {
        weight: so_far.weight + pipe.worth.weight,
        preference: so_far.preference + pipe.worth.preference,
      }

      if paths[pipe.to] is some(known) and known.worth >= worth { continue }
      paths[pipe.to] = Path { worth, last_pipe: at }
      is_settled = false
    }

    if is_settled { return paths }
  }
}

// The position of the open place that adds the most weight, and of equals the first.
fn best_exit(open: [Size], paths: [Path?]) -> Size? {
  most = try open.filter_map(node => paths[node]?.worth.weight).max()
  open.find_where(node => paths[node]?.worth.weight == most)
}

// Turns a path's pipes round, so that a later path can undo it. Returns the node that it began at.
fn turn_round(end: Size, paths: [Path?], edit pipes: List<Pipe>) -> Size {
  var node = end
  while paths[node] is some(path) and path.last_pipe is some(at) {
    Pipe { from, to, worth } = pipes[at]
    pipes[at] = Pipe {
      from: to,
      to: from,
      worth: Worth { weight: -worth.weight, preference: -worth.preference },
    }

    node = from
  }

  node
}
