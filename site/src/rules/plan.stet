// What the evaluator has decided so far.
import json { Json }
import ./equivalences { Equivalence }
import ./records { Records }

// `tried` is in the order of trying, since each is measured on top of those before it.
pub data Plan { tried: List<Equivalence> = [], ruled_out: List<Equivalence> = [] }
pub Plan is Json

// Trying an equivalence overrides having ruled it out.
pub fn Plan.add_trial(edit self, equivalence: Equivalence) {
  claim @tried.has(equivalence) and not @ruled_out.has(equivalence)
  claim @tried
    == if (old @tried).has(equivalence) { old @tried } else { old @tried + [equivalence] }
  claim every other: Equivalence {
    other == equivalence or @ruled_out.has(other) == (old @ruled_out).has(other)
  }

  @ruled_out.retain(other => other != equivalence)
  if not @tried.has(equivalence) { @tried.push(equivalence) }
}

// A plan outlasts the files that it was made for. This is the part that applies to these ones.
pub fn Plan.within(self, records: Records) -> Plan {
  Plan {
    tried: @tried.filter(it => is_undecided(it, records)),
    ruled_out: @ruled_out.filter(it => is_undecided(it, records)),
  }
}

fn is_undecided(equivalence: Equivalence, records: Records) -> Bool {
  if equivalence.counts_as is some(code) and not records.catalog.has(code) { return false }
  records.courses.has(equivalence.course) and not records.equivalences.covers(equivalence)
}
