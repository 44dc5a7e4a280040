// Finds the best fit when none of the options is a set, by playing network.stet's game twice.
// Nothing here is proved, so fit.stet checks each answer.
import ./awards { Lines }
import ./fit { Pairing, Resource, fills }
import ./network { Network }

// Returns a fit, and as many bottlenecks as it has pairings. Every option needs one of those.
pub fn propose(
  options: [Pairing],
  credits: [Int],
  earlier: [Pairing],
) -> (List<Pairing>, List<Resource>) {
  // The first game decides which courses are used. A set that was in use, and is no longer an
  // option, hands that advantage to its first course.
  in_use: List<Lines> = earlier.map(it => [it.award.lines[0]])
  network = Network(options, credits, in_use)
  (chosen, chairs) = network.choose(network.ranked, network.ranked.size)

  // Those courses can fill any largest set of places, and the second game decides which. Earlier
  // pairings are offered first, so that few courses move.
  lines = chosen.map(use => network.uses[use].lines[0])
  offered =
    (earlier.filter(it => options.has(it)) + options).filter(it => lines.has(it.award.lines[0]))
  narrowed = Network(offered, credits, [])
  fit = narrowed.fit_by_places(narrowed.places().sorted_by(place => not fills(earlier, place)))

  (fit, network.bottlenecks(network.ranked, chosen, chairs))
}
