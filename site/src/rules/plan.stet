// What the evaluator has decided so far.
import json { Json }
import ./equivalences { Equivalence }
import ./records { Records }

// `tried` is in the order of trying, since each is measured on top of those before it.
pub data Plan { tried: List<Equivalence> = [], ruled_out: List<Equivalence> = [] }
pub Plan is Json

// Trying an equivalence overrides having ruled it out, in whatever order its courses were named.
pub fn Plan.add_trial(edit self, equivalence: Equivalence) {
  claim is_among(equivalence, @tried) and not is_among(equivalence, @ruled_out)
  claim @tried
    == if is_among(equivalence, old @tried) { old @tried } else { old @tried + [equivalence] }
  claim every other: Equivalence {
    other.is_same(equivalence) or @ruled_out.has(other) == (old @ruled_out).has(other)
  }

  @ruled_out.retain(other => not other.is_same(equivalence))
  if not is_among(equivalence, @tried) { @tried.push(equivalence) }
}

pub fn is_among(equivalence: Equivalence, list: [Equivalence]) -> Bool {
  list.any(other => other.is_same(equivalence))
}

// A plan outlasts the files that it was made for. This is the part that applies to these ones.
pub fn Plan.within(self, records: Records) -> Plan {
  Plan {
    tried: @tried.filter(it => is_undecided(it, records)),
    ruled_out: @ruled_out.filter(it => is_undecided(it, records)),
  }
}

fn is_undecided(equivalence: Equivalence, records: Records) -> Bool {
  if equivalence.counts_as is some(code) and not records.catalog.has(code) { return false }
  equivalence.courses().all(course => records.courses.has(course))
    and not records.equivalences.covers(equivalence)
}
