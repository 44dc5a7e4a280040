// Small students, full of sets and of courses that count as several of ours, against trying every
// way that README.md allows of settling their duplicates.
import random { Rng }
import ../builders { at_elm, attempt, case_of }
import ./audit { Audit }
import ./case { Case }
import ./credits { Credits }
import ./equivalences { Equivalence, Equivalences }
import ./records { Amount, Attempt, Place }

const their_codes: List<Text> = ["A", "B", "C", "D", "E", "F"]
const our_codes: List<Text> = ["W", "X", "Y", "Z"]
const amounts: List<Amount> = [0, 1, 2, 3, 3, 4]

fn any_attempt(code: Str, edit rng: Rng) -> Attempt {
  attempt(code, amounts[rng.below(amounts.size)])
}

// Each course is passed once, and the last not at all.
fn any_case(edit rng: Rng) -> Case {
  places = List.filled_by(rng.below(5), _ => rng.sample(our_codes, rng.between(1, 2)))
  case_of(their_codes[..5].map(code => any_attempt(code, edit rng)), places, elective_room: 4)
}

fn any_line(share_of_sets: F64, edit rng: Rng) -> Equivalence {
  codes = rng.sample(their_codes, if rng.chance(share_of_sets) { rng.between(2, 3) } else { 1 })
  counts_as: Text? = if rng.chance(0.15) { none } else { our_codes[rng.below(our_codes.size)] }
  at_elm(codes, counts_as)
}

// The lines of a course or a complete set, and all of ours that it counts as.
type Bid = (List<Size>, List<Text>)

fn bids_of(case: Case, on_file: [Equivalence]) -> List<Bid> {
  var bids = Map<List<Size>, List<Text>>()
  for line in on_file {
    lines =
      line.codes().filter_map(code => case.transcript.find_where(it => it.course.id.code == code))
    if lines.size < line.codes().size { continue }
    edit codes = bids.get_or_insert(lines.map(at => Size(at)).sorted(), [])
    if line.counts_as is some(code) and not codes.has(code) { codes.push(code) }
  }

  bids.map((lines, codes) => (lines, codes))
}

// Each course or set that's awarded one of ours, with the place that it fills, if any.
type Handout = List<(List<Size>, Text, Size?)>

fn every_way(bids: [Bid], places: [Place]) -> List<Handout> {
  (lines, codes) = bids.first() else return [[]]
  var handouts = List<Handout>()
  for rest in every_way(bids[1..], places) {
    handouts.push(rest)
    is_unused = not rest.any(it => it.2 is not none and it.0.any(line => lines.has(line)))
    for code in codes.filter(code => not rest.any(it => it.1 == code)) {
      handouts.push(rest + [(lines, code, none)])
      for at, place in places {
        if is_unused and place.courses.has(code) and not rest.any(it => it.2 == at) {
          handouts.push(rest + [(lines, code, some(at))])
        }
      }
    }
  }

  handouts
}

// The requirements that are met, and then each line's credits that are required, and accepted.
fn outcome_of(handout: Handout, case: Case, bids: [Bid]) -> (Int, List<Credits>, List<Credits>) {
  var required = List<Credits>(), accepted = List<Credits>()
  for at, taken in case.transcript {
    is_ours_alone = bids.any(it => it.0 == [at] and not it.1.is_empty())
    is_elective = not is_ours_alone and bids.any(it => it.0.has(at) and it.1.is_empty())
    is_used = handout.any(it => it.0.has(at) and it.2 is not none)
    required.push(if is_used { taken.credits } else { 0 })
    accepted.push(if is_elective or handout.any(it => it.0.has(at)) { taken.credits } else { 0 })
  }

  (handout.count(it => it.2 is not none), required, accepted)
}

fn check(audit: Audit, case: Case, on_file: [Equivalence]) {
  bids = bids_of(case, on_file)
  outcomes = every_way(bids, case.degree.places).map(handout => outcome_of(handout, case, bids))
  expect (audit.fit.size, audit.total.accepted())
    == outcomes.map(it => (Size(it.0), it.2.sum(credits => credits))).max()
  expect outcomes.has(
    (
      Int(audit.fit.size),
      audit.splits.map(it => it.required),
      audit.splits.map(it => it.accepted()),
    )
  )
}

test "after each trial, an audit is one of the ways that meet the most, and then accept the most" (
  seed: Int,
) {
  set_time_limit(120s)

  var rng = random.new(seed)
  (case, share_of_sets) = (any_case(edit rng), [0.0, 0.2, 0.5][rng.below(3)])
  var on_file = List<Equivalence>(), audit = Audit(case, Equivalences([]))
  for _ in 0..11 {
    on_file.push(any_line(share_of_sets, edit rng))
    audit = Audit(case, Equivalences(on_file), earlier: audit.fit)
    check(audit, case, on_file)

    // Added to the file, a trial gives the same figures.
    fresh = Audit(case, Equivalences(on_file))
    check(fresh, case, on_file)
    expect fresh.total == audit.total
  }
}

test "another line costs credit only if the student has a complete set, and then meets more" (
  seed: Int,
) {
  var rng = random.new(seed)
  (case, share_of_sets) = (any_case(edit rng), [0.0, 0.2, 0.5][rng.below(3)])
  on_file = List.filled_by(rng.between(4, 14), _ => any_line(share_of_sets, edit rng))
  before = Audit(case, Equivalences(on_file))
  for code in their_codes {
    var longer = copy case
    longer.transcript.insert(rng.below(6), any_attempt(code, edit rng))
    after = Audit(longer, Equivalences(on_file))
    has_a_set = bids_of(longer, on_file).any(it => it.0.size > 1)
    expect after.total.accepted() >= before.total.accepted()
      or (has_a_set and after.fit.size > before.fit.size)
  }
}
