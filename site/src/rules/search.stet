// Finds a largest fit by augmenting paths. Nothing here is proved, so fit.stet checks each answer.
//
// It works like musical chairs. A course wants the seat of an equivalent. An equivalent that
// nobody has claimed sits in its own seat, and has to find a place once it's turned out of that.
import ./awards { Award }
import ./fit { Pairing, Resource, fills }

// Returns a fit, and as many bottlenecks as it has pairings. Every option needs one of those.
pub fn propose(
  options: [Pairing],
  weights: [Int],
  earlier: [Pairing],
) -> (List<Pairing>, List<Resource>) {
  // Whoever is seated stays seated, so the order of arrival decides which courses are used.
  was_used = Set.of(earlier.map(pairing => pairing.award.lines[0]))
  courses = courses_in(options).sorted_by(course => (-weights[course], not was_used.has(course)))
  var by_course = Seating(options)
  left_out = by_course.seat_in_order(courses)

  // Those courses can fill any largest set of places. So the same game, with the places arriving
  // in their turn, decides which. Earlier pairings are offered first, so that few courses move.
  offered = (earlier.filter(it => options.has(it)) + options)
    .filter(option => not left_out.has(option.award.lines[0]))
    .map(mirrored)
  var by_place = Seating(offered)
  _ = by_place.seat_in_order(courses_in(offered).sorted_by(place => not fills(earlier, place)))

  (by_place.pairings().map(mirrored), by_course.bottlenecks(left_out))
}

fn courses_in(options: [Pairing]) -> List<Size> {
  Map.of(options, option => (option.award.lines[0], true)).keys().sorted()
}

fn mirrored(pairing: Pairing) -> Pairing {
  Pairing {
    award: Award { ..pairing.award, lines: [pairing.place] },
    place: pairing.award.lines[0],
  }
}

// `wants` and `holder` are positions in the list of nodes.
type Node { resource: Resource, wants: List<Size> = [], holder: Size? = none }

type Seating { nodes: List<Node> = [], positions: Map<Resource, Size> = Map() }

fn Seating.new(options: [Pairing]) -> Seating {
  var seating = Seating {}
  for option in options {
    equivalent = seating.node_for(:equivalent(option.award.counts_as))
    seating.link(seating.node_for(:line(option.award.lines[0])), equivalent)
    seating.link(equivalent, seating.node_for(:place(option.place)))
  }

  for at in 0..seating.nodes.size {
    if seating.nodes[at].resource is :equivalent(_) {
      seating.link(at, at)
      seating.nodes[at].holder = at
    }
  }

  seating
}

fn Seating.node_for(edit self, resource: Resource) -> Size {
  if @positions.get(resource) is some(at) { return at }
  @positions[resource] = @nodes.size
  @nodes.push(Node { resource })
  @nodes.size - 1
}

fn Seating.link(edit self, seeker: Size, seat: Size) {
  if not @nodes[seeker].wants.has(seat) { @nodes[seeker].wants.push(seat) }
}

// Returns the courses that found no seat.
fn Seating.seat_in_order(edit self, courses: [Size]) -> List<Size> {
  var left_out = List<Size>()
  for course in courses {
    var tried = List.filled(@nodes.size, false)
    if not @seat(@positions[:line(course)], edit tried) { left_out.push(course) }
  }

  left_out
}

// Takes a seat that's free, or whose holder can move to another. If there's none, nobody moves.
fn Seating.seat(edit self, seeker: Size, edit tried: List<Bool>) -> Bool {
  for choice in 0..@nodes[seeker].wants.size {
    seat = @nodes[seeker].wants[choice]
    if tried[seat] { continue }
    tried[seat] = true
    if @nodes[seat].holder is some(holder) and not @seat(holder, edit tried) { continue }
    @nodes[seat].holder = seeker
    return true
  }

  false
}

fn Seating.pairings(self) -> List<Pairing> { @nodes.filter_map(node => @pairing_at(node)) }

fn Seating.pairing_at(self, node: Node) -> Pairing? {
  :place(place) = node.resource else return none
  equivalent = @nodes[try node.holder]
  :equivalent(counts_as) = equivalent.resource else return none
  :line(course) = @nodes[try equivalent.holder].resource else return none
  Pairing { award: Award { lines: [course], counts_as }, place }
}

// The courses that were left out try every seat that they can reach. Each pairing's bottleneck is
// the furthest part of it that they get to, or else its course.
fn Seating.bottlenecks(edit self, left_out: [Size]) -> List<Resource> {
  var tried = List.filled(@nodes.size, false)
  for course in left_out { _ = @seat(@positions[:line(course)], edit tried) }

  @pairings().map(pairing => {
    parts: List<Resource> = [:place(pairing.place), :equivalent(pairing.award.counts_as)]
    parts.first_where(part => tried[@positions[part]]) else :line(pairing.award.lines[0])
  })
}
