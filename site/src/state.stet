// What the page remembers, and all that follows from it.
import json { Json }
import storage
import ./files/opening
import ./files/sheets { Sheets }
import ./rules/cohort { Cohort }
import ./rules/equivalences { Equivalence }
import ./rules/gaps
import ./rules/limit
import ./rules/plan { Plan }
import ./rules/focus { Facet, Focus, Group, total }

data Opened { sheets: Sheets? = none }
Opened is Json

live opened = storage.slot("opened", Opened {})

pub live files = opening.open(@opened.value.sheets)
pub live records = @files.records
pub live on_file = Cohort(@records)

live saved_plan = storage.slot("plan", Plan {})
live plan_here = @saved_plan.value.within(@records)
live screened = limit.screen(@plan_here.tried, @on_file)
pub live plan = Plan { ..@plan_here, tried: @screened.allowed }
pub live held_back = @screened.held_back
live tried = @plan.tried
pub live trial = @on_file.trying(@tried)

pub live suggestions = gaps.suggestions(@records)

pub var in_focus = Focus {}
pub live totals = total(groups(:college, @in_focus))
pub live totals_on_file = total(@in_focus.groups(:college, @records.students, @on_file.audits))

pub fn groups(facet: Facet, within: Focus) -> List<Group> {
  within.groups(facet, @records.students, @trial.cohort.audits)
}

// Why one more trial can't be added to these, if it can't.
pub fn objection_to(equivalence: Equivalence) -> Text? {
  student = try limit.overloaded_by(equivalence, @on_file.cases, @trial.cohort.equivalences)
  limit.too_many_for(@records.students[student])
}

// With none, this goes back to the sample.
pub fn open_files(sheets: Sheets?) {
  @opened.set(Opened { sheets })
  clear_focus()
}

pub fn change_plan(change: fn(edit Plan)) { @saved_plan.change(it => change(edit it)) }

pub fn start_trial(equivalence: Equivalence) { start_trials([equivalence]) }

pub fn start_trials(equivalences: [Equivalence]) {
  change_plan(it => {
    for equivalence in equivalences { it.add_trial(equivalence) }
  })
}

pub fn stop_trials(equivalences: [Equivalence]) {
  change_plan(it => it.tried.retain(other => not equivalences.has(other)))
}

pub fn toggle_focus(facet: Facet, name: Str) { @in_focus.toggle(facet, name) }
pub fn clear_focus() { @in_focus = Focus {} }
