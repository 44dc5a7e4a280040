// A slow model of the best fit, which shares nothing with the search and copes with a real student.
// It's the textbook's cheapest flow, from courses through equivalents to places.

// A course, the code that it counts as, and a place that this fills.
pub type Route = (Int, Text, Int)

data Pipe { from: Size, to: Size, worth: Int }

const source = 0
const sink = 1

// Returns the most places that can be filled, and then the most that those routes can be worth.
pub fn plain_best(
  routes: [Route],
  of_course: fn(Int) -> Int,
  of_place: fn(Int) -> Int,
) -> (Int, Int) {
  var nodes: List<Text> = ["source", "sink"], pipes = List<Pipe>()
  for (course, code, place) in routes {
    names: List<Text> = [
      "source",
      "course {course}",
      "in {code}",
      "out {code}",
      "place {place}",
      "sink",
    ]
    stops = names.map(name => position_of(name, edit nodes))
    for at, worth in [of_course(course), 0, 0, 0, of_place(place)] {
      pipe = Pipe { from: stops[at], to: stops[at + 1], worth }
      if not pipes.has(pipe) { pipes.push(pipe) }
    }
  }

  var filled = 0, total = 0
  while send_one(edit pipes, nodes.size) is some(worth) {
    filled += 1
    total += worth
  }

  (filled, total)
}

fn position_of(name: Str, edit nodes: List<Text>) -> Size {
  if nodes.find(name) is some(at) { return at }
  nodes.push(name)
  nodes.size - 1
}

// Finds the path that's worth the most, and turns its pipes round so that a later one can undo it.
fn send_one(edit pipes: List<Pipe>, node_count: Size) -> Int? {
  var best: List<Int?> = List.filled(node_count, none), came_by = List.filled(node_count, 0)
  best[source] = 0
  loop {
    var is_settled = true
    for at, pipe in pipes {
      worth = (best[pipe.from] else continue) + pipe.worth
      if best[pipe.to] is some(known) and known >= worth { continue }
      (best[pipe.to], came_by[pipe.to], is_settled) = (worth, at, false)
    }

    if is_settled { break }
  }

  worth = try best[sink]
  var node: Int = sink
  while node != source {
    pipe = pipes[came_by[node]]
    pipes[came_by[node]] = Pipe { from: pipe.to, to: pipe.from, worth: -pipe.worth }
    node = pipe.from
  }

  worth
}
