// Finds the equivalences that seem to be missing, and ranks them by what they cost students.
import ./cohort { Cohort, Effect }
import ./equivalences { Equivalence }
import ./focus { Focus }
import ./records { Records }
import ./titles { Title }

// Pairs each course on a transcript with those of ours that have its subject and a similar title.
pub fn lookalikes(records: Records) -> List<Equivalence> {
  ours = records.catalog.map((_, own) => (own, Title(own.title)))
  var found = List<Equivalence>()
  for id, course in records.courses {
    title = Title(course.title)
    for (own, own_title) in ours {
      if own.subject == course.subject and title.is_like(own_title) {
        found.push(Equivalence { course: id, counts_as: own.code })
      }
    }
  }

  found
}

// Tries each lookalike by itself, unless its course already counts as one of ours.
pub fn measure(lookalikes: [Equivalence], cohort: Cohort) -> List<Effect> {
  lookalikes
    .filter(it => cohort.equivalences.codes_for(it.course).is_empty())
    .map(it => cohort.preview(it))
}

// Puts first those that spare the most repeats, and then those that recover the most credit. Only
// students of the major in focus are counted, and a gap that costs them nothing is left out.
pub fn rank(gaps: [Effect], records: Records, focus: Focus) -> List<Effect> {
  gaps
    .filter(gap => focus.shows_course(records.courses[gap.equivalence.course]))
    .map(gap => Effect {
      equivalence: gap.equivalence,
      gains: gap.gains.filter(gain => focus.allows(:major, records.students[gain.student].major)),
    })
    .filter(gap => not gap.helped().is_empty())
    .sorted_by(gap => (-gap.spared(), -gap.recovered().units))
}

// The gaps that would each, by itself, meet one of a student's open requirements.
pub fn that_would_meet(gaps: [Effect], student: Size, place: Size) -> List<Equivalence> {
  gaps
    .filter(gap => gap.gains.any(gain => gain.student == student and gain.newly_met.has(place)))
    .map(gap => gap.equivalence)
}
