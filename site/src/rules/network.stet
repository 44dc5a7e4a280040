// Finds the best fit that there would be if a course could be used both alone and in its sets. No
// real fit is better, and if this one uses no course twice, it's a real one.
//
// packing.stet asks this many times over, so the options are numbered just once. The uses are the
// first nodes, our courses are the next, and the places are the rest.
import ./awards { Award, Lines, credits_on, is_set, overlap }
import ./chairs { Chairs }
import ./fit { Pairing, Resource }

// A course or a set. `preference` only settles a tie in weight. `rivals` are the uses that share a
// course with it, and `codes` are the positions of what it counts as.
pub data Use {
  lines: Lines,
  weight: Int,
  preference: Int,
  codes: List<Size> = [],
  rivals: List<Size> = [],
}

// As in search.stet, what's in use already is preferred, and then what's first in the transcript.
fn Use.new(pairing: Pairing, weights: [Int], earlier: [Pairing]) -> Use {
  lines = pairing.award.lines
  was_used = earlier.any(it => it.award.lines == lines)
  Use {
    weight: credits_on(lines, weights),
    preference: (if was_used { weights.size * weights.size } else { 0 }) - lines[0],
    lines,
  }
}

// The best uses come first. `onward` has the seats that each node wants on the way to a place, and
// `back` those on the way to a use. Each of our courses begins in its own seat.
pub type Network {
  pub readonly uses: List<Use>,
  codes: List<Text>,
  onward: List<List<Size>>,
  back: List<List<Size>>,
  start: List<Size?>,
}

pub fn Network.new(options: [Pairing], weights: [Int], earlier: [Pairing]) -> Network {
  var uses = List<Use>(), codes = List<Text>(), places = List<List<Size>>()
  var code: Size = 0, place_count: Size = 0
  for at, option in options {
    // The options for one award usually come together.
    if at == 0 or option.award != options[at - 1].award {
      code = codes.find(option.award.counts_as) else codes.size
      if code == codes.size {
        codes.push(option.award.counts_as)
        places.push([])
      }

      use = uses.find_last_where(it => it.lines == option.award.lines) else uses.size
      if use == uses.size { uses.push(Use(option, weights, earlier)) }
      uses[use].codes.push(code)
    }

    if not places[code].has(option.place) { places[code].push(option.place) }
    place_count = max(place_count, option.place + 1)
  }

  uses.sort_with(
    (a, b) => a.weight > b.weight or (a.weight == b.weight and a.preference > b.preference)
  )
  find_rivals(edit uses)
  first_place = uses.size + codes.size
  var onward = List.filled_by(first_place + place_count, _ => List<Size>())
  var back = List.filled_by(onward.size, _ => List<Size>())
  var start: List<Size?> = List.filled(onward.size, none)
  for at, use in uses {
    for wanted in use.codes { link(at, uses.size + wanted, edit onward, edit back) }
  }

  for at, filled in places {
    node = uses.size + at
    for place in filled { link(node, first_place + place, edit onward, edit back) }
    link(node, node, edit onward, edit back)
    start[node] = node
  }

  Network { uses, codes, onward, back, start }
}

fn link(from: Size, to: Size, edit onward: List<List<Size>>, edit back: List<List<Size>>) {
  onward[from].push(to)
  back[to].push(from)
}

fn find_rivals(edit uses: List<Use>) {
  for set in 0..uses.size {
    if not is_set(uses[set].lines) { continue }
    for other in 0..uses.size {
      if other == set or not overlap(uses[other].lines, uses[set].lines) { continue }
      uses[set].rivals.push(other)
      if not is_set(uses[other].lines) { uses[other].rivals.push(set) }
    }
  }
}

fn Network.first_place(self) -> Size { @uses.size + @codes.size }

// The uses and the places that one use can affect, in order.
pub fn Network.linked_to(self, use: Size) -> (List<Size>, List<Size>) {
  var is_linked = List.filled(@onward.size, false)
  @spread(use, edit is_linked)
  var uses = List<Size>(), places = List<Size>()
  for node, is_in in is_linked {
    if is_in and node < @uses.size { uses.push(node) }
    if is_in and node >= @first_place() { places.push(node - @first_place()) }
  }

  (uses, places)
}

fn Network.spread(self, node: Size, edit is_linked: List<Bool>) {
  if is_linked[node] { return }
  is_linked[node] = true
  for next in @onward[node] { @spread(next, edit is_linked) }
  for next in @back[node] { @spread(next, edit is_linked) }
  if node >= @uses.size { return }
  for next in @uses[node].rivals { @spread(next, edit is_linked) }
}

// Whoever is seated stays seated, so these are the best of the uses that can all have a place.
pub fn Network.choose(self, uses: [Size], most: Size) -> (List<Size>, Chairs) {
  var chairs = Chairs(@start), chosen = List<Size>()
  for use in uses {
    if chosen.size == most { break }
    if chairs.seat(use, @onward) { chosen.push(use) }
  }

  (chosen, chairs)
}

// Given what `choose` returned, this is one bottleneck for each that it chose. Every use needs one
// of them, whichever place it fills. Each is the furthest part of a pairing that an unused one can
// reach.
pub fn Network.bottlenecks(
  self,
  uses: [Size],
  chosen: [Size],
  take chairs: Chairs,
) -> List<Resource> {
  for use in uses {
    if not chosen.has(use) { _ = chairs.seat(use, @onward) }
  }

  var bottlenecks = List<Resource>()
  for node in @first_place()..@onward.size {
    code = chairs.holders[node] else continue
    bottlenecks.push(
      if chairs.was_tried(node) {
        :place(node - @first_place())
      } else if chairs.was_tried(code) {
        :equivalent(@codes[code - @uses.size])
      } else {
        :line(@uses[chairs.holders[code] else panic("it was turned out")].lines[0])
      }
    )
  }

  bottlenecks
}

// The same game, with the places arriving in their turn, decides which of them the chosen uses
// fill.
pub fn Network.filled_by(self, chosen: [Size], places: [Size]) -> List<Size> {
  if chosen.size == places.size { return places }
  var holders = copy @start
  for use in 0..@uses.size {
    if not chosen.has(use) { holders[use] = use }
  }

  var chairs = Chairs(holders), filled = List<Size>()
  for place in places {
    if filled.size == chosen.size { break }
    if chairs.seat(@first_place() + place, @back) { filled.push(place) }
  }

  filled
}

// Seats the chosen uses in just these places.
pub fn Network.fit(self, chosen: [Size], places: [Size]) -> List<Pairing> {
  var holders = copy @start
  for node in @first_place()..holders.size {
    if not places.has(node - @first_place()) { holders[node] = node }
  }

  var chairs = Chairs(holders)
  for use in chosen { _ = chairs.seat(use, @onward) }
  places.map(place => {
    code = chairs.holders[@first_place() + place] else panic("each of the places can be filled")
    lines = @uses[chairs.holders[code] else panic("it was turned out")].lines
    Pairing { award: Award { lines, counts_as: @codes[code - @uses.size] }, place }
  })
}
