// The gaps that haven't been ruled out, each measured on top of the trials.
//
// Measuring refits every gap's students, so it's done as seldom as it can be, and for as few gaps.
// One that's ruled out is hidden at once, but is measured for as long as the trials stay the same,
// since leaving it out would have all the rest measured again.
import ./rules/equivalences { Equivalence }
import ./rules/gaps
import ./rules/plan { is_among }
import ./state

pub live all = @measured.filter(gap => not is_among(gap.equivalence, state.plan.ruled_out))
pub live ranking = gaps.rank(@all, state.records, state.in_focus)

// What's in this changes only how long a click takes, and never what it shows.
var still_measured = List<Equivalence>()

live skipped = state.plan.ruled_out.filter(it => not @still_measured.has(it))

live measured =
  gaps.measure(state.suggestions.filter(it => not is_among(it, @skipped)), state.trial.cohort)

// This runs before the page is drawn, so a trial has the gaps measured just once.
task skip_all_that_is_ruled_out {
  restart on state.plan.tried

  @still_measured = []
}

pub fn rule_out(equivalence: Equivalence) {
  @still_measured.push(equivalence)
  state.change_plan(it => it.ruled_out.push(equivalence))
}

pub fn bring_back(equivalences: [Equivalence]) {
  state.change_plan(it => it.ruled_out.retain(other => not equivalences.has(other)))
}
