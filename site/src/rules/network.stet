// A student's options, numbered as a game of musical chairs. A course or a set wants the seat of
// one of our courses. That begins in its own seat, and has to find a place once it's turned out.
//
// The game lets a course be used both alone and in its sets. So no real fit is better than its
// best, which is a real fit if it uses no course twice.
import ./awards { Award, Lines, credits_on, is_set, overlap }
import ./chairs { Chairs }
import ./fit { Pairing, Resource }

// A course or a set that the fit could use. `preference` only settles a tie in credits, and
// `overlapping` has the uses that share a course with it.
pub data Use { lines: Lines, credits: Int, preference: Int, overlapping: List<Size> = [] }

// What's in use already is preferred, and then what's first in the transcript.
fn Use.new(lines: Lines, credits: [Int], in_use: [Lines]) -> Use {
  head_start = if in_use.has(lines) { credits.size * credits.size } else { 0 }
  Use { lines, credits: credits_on(lines, credits), preference: head_start - lines[0] }
}

fn Use.is_ahead_of(self, other: Use) -> Bool {
  @credits > other.credits or (@credits == other.credits and @preference > other.preference)
}

// The uses are the first nodes, our courses are the next, and the places are the rest. `onward` has
// the seats that each node wants on the way to a place, and `back` those on the way to a use. All
// are in the order of the options, but for `ranked`, which has the best uses first.
pub type Network {
  pub readonly uses: List<Use>,
  pub readonly ranked: List<Size>,
  codes: List<Text>,
  onward: List<List<Size>>,
  back: List<List<Size>>,
  start: List<Size?>,
}

pub fn Network.new(options: [Pairing], credits: [Int], in_use: [Lines]) -> Network {
  var uses = List<Use>(), codes = List<Text>(), place_count: Size = 0
  for at, option in options {
    place_count = max(place_count, option.place + 1)
    if not begins_award(options, at) { continue }
    Award { lines, counts_as } = option.award.value
    if position_of(lines, uses) is none { uses.push(Use(lines, credits, in_use)) }
    if not codes.has(counts_as) { codes.push(counts_as) }
  }

  find_overlaps(edit uses)
  size = uses.size + codes.size + place_count
  var network = Network {
    ranked: best_first(uses),
    uses,
    codes,
    onward: List.filled_by(size, _ => List<Size>()),
    back: List.filled_by(size, _ => List<Size>()),
    start: List.filled(size, none),
  }

  network.connect(options)
  network
}

// The options for one award usually come together, so it's looked up just once.
fn begins_award(options: [Pairing], at: Size) -> Bool {
  at == 0 or options[at].award != options[at - 1].award
}

fn position_of(lines: Lines, uses: [Use]) -> Size? { uses.find_last_where(it => it.lines == lines) }

fn best_first(uses: [Use]) -> List<Size> {
  var ranked = List.filled_by(uses.size, use => Size(use))
  ranked.sort_with((a, b) => uses[a].is_ahead_of(uses[b]))
  ranked
}

fn Network.connect(edit self, options: [Pairing]) {
  first_place = @first_place()
  var code: Size = 0
  for at, option in options {
    if begins_award(options, at) {
      code = @uses.size + (@codes.find(option.award.counts_as) else panic("each was listed"))
      @link(position_of(option.award.lines, @uses) else panic("each was listed"), code)
    }

    @link(code, first_place + option.place)
  }

  for node in @uses.size..first_place {
    @link(node, node)
    @start[node] = node
  }
}

fn Network.link(edit self, from: Size, to: Size) {
  if @onward[from].has(to) { return }
  @onward[from].push(to)
  @back[to].push(from)
}

fn find_overlaps(edit uses: List<Use>) {
  for set in 0..uses.size {
    if not is_set(uses[set].lines) { continue }
    for other in 0..uses.size {
      if other == set or not overlap(uses[other].lines, uses[set].lines) { continue }
      uses[set].overlapping.push(other)
      if not is_set(uses[other].lines) { uses[other].overlapping.push(set) }
    }
  }
}

fn Network.first_place(self) -> Size { @uses.size + @codes.size }

pub fn Network.places(self) -> List<Size> {
  List.filled_by(@onward.size - @first_place(), place => Size(place))
}

// The uses that one use can affect, with the best first, and the places that it can.
pub fn Network.linked_to(self, use: Size) -> (List<Size>, List<Size>) {
  var is_linked = List.filled(@onward.size, false)
  @spread(use, edit is_linked)
  (
    @ranked.filter(other => is_linked[other]),
    @places().filter(place => is_linked[@first_place() + place]),
  )
}

fn Network.spread(self, node: Size, edit is_linked: List<Bool>) {
  if is_linked[node] { return }
  is_linked[node] = true
  for next in @onward[node] { @spread(next, edit is_linked) }
  for next in @back[node] { @spread(next, edit is_linked) }
  if node >= @uses.size { return }
  for next in @uses[node].overlapping { @spread(next, edit is_linked) }
}

// Whoever is seated stays seated, so these are the best of the uses that can all have a place.
pub fn Network.choose(self, uses: [Size], most: Size) -> (List<Size>, Chairs) {
  var chairs = Chairs(@start), chosen = List<Size>()
  for use in uses {
    if chosen.size == most { break }
    if chairs.seat(use, @onward) { chosen.push(use) }
  }

  (chosen, chairs)
}

// Given what `choose` returned, this is one bottleneck for each that it chose. Every use needs one
// of them, whichever place it fills. Each is the furthest part of a pairing that an unused one can
// reach.
pub fn Network.bottlenecks(
  self,
  uses: [Size],
  chosen: [Size],
  take chairs: Chairs,
) -> List<Resource> {
  for use in uses {
    if not chosen.has(use) { _ = chairs.seat(use, @onward) }
  }

  var bottlenecks = List<Resource>()
  for node in @first_place()..@onward.size {
    code = chairs.holders[node] else continue
    bottlenecks.push(
      if chairs.was_tried(node) {
        :place(node - @first_place())
      } else if chairs.was_tried(code) {
        :equivalent(@codes[code - @uses.size])
      } else {
        :line(@uses[chairs.holders[code] else panic("it was turned out")].lines[0])
      }
    )
  }

  bottlenecks
}

// The same game, with the places arriving in their turn, decides which of them the chosen uses
// fill.
pub fn Network.filled_by(self, chosen: [Size], places: [Size]) -> List<Size> {
  if chosen.size == places.size { return places }
  var chairs = Chairs(@start), filled = List<Size>()
  for use in 0..@uses.size {
    if not chosen.has(use) { chairs.remove(use) }
  }

  // This only saves time. No place can be filled as a course that none of the chosen counts as.
  for code in @uses.size..@first_place() {
    if @back[code].all(seat => seat == code or chairs.was_tried(seat)) { chairs.remove(code) }
  }

  for place in places {
    if filled.size == chosen.size { break }
    if chairs.seat(@first_place() + place, @back) { filled.push(place) }
  }

  filled
}

// There are two ways to read off a fit. They're equally good, but pair courses and places
// differently, and a student's sheet shows which. So each stays with the students that it has
// always served, as ties.tests checks.
//
// This is for uses that a set can affect. They arrive in turn, and are seated in just these places.
pub fn Network.fit_by_uses(self, chosen: [Size], places: [Size]) -> List<Pairing> {
  var chairs = Chairs(@start)
  for place in @places() {
    if not places.has(place) { chairs.remove(@first_place() + place) }
  }

  for use in chosen { _ = chairs.seat(use, @onward) }
  places.map(place => {
    code = chairs.holders[@first_place() + place] else panic("each of the places can be filled")
    @pairing(chairs.holders[code] else panic("it was turned out"), code, place)
  })
}

// This is for the rest, in a network of just the chosen uses. The places arrive in turn, and each
// takes its first option, even from a place that then has to move.
pub fn Network.fit_by_places(self, places: [Size]) -> List<Pairing> {
  var chairs = Chairs(@start)
  for place in places { chairs.seat_in_order(@first_place() + place, @back) }
  List.filled_by(@uses.size, use => {
    code = chairs.holders[use] else panic("each of the uses can have a place")
    node = chairs.holders[code] else panic("it was turned out")
    @pairing(use, code, node - @first_place())
  })
}

// `use` and `code` are nodes.
fn Network.pairing(self, use: Size, code: Size, place: Size) -> Pairing {
  Pairing {
    award: Frozen.of(Award { lines: @uses[use].lines, counts_as: @codes[code - @uses.size] }),
    place,
  }
}
