// A student's requirements, each with the courses that meet it or what keeps it open.
import icons { Icon }
import ../open_gaps
import ../rules/fit { fills }
import ../rules/gaps
import ../rules/reasons { missing_from }
import ../rules/records { Place }
import ../state
import ./equivalence_name { short_name, their_codes, their_titles }
import ./gains { price }
import ./proposal
import ./words { all_of, any_of }

pub view Checklist(student: Size) {
  places = state.on_file.cases[student].degree.places
  met = state.trial.cohort.audits[student].fit.size

  <section class="checklist">
    <h3>"Requirements " <small class="muted">"{met} of {places.size} met"</small></h3>
    <ul tabindex="-1">
      for at, place in places key at { <Requirement student={student} at={at} place={place}/> }
    </ul>
  </section>
}

view Requirement(student: Size, at: Size, place: Place) {
  pairing = copy state.trial.cohort.audits[student].fit.first_where(it => it.place == at)
  was_met = fills(state.on_file.audits[student].fit, at)

  <li class.is-met={pairing is not none}>
    <Icon name={if pairing is none { icons.circle_dashed } else { icons.circle_check }}/>
    <span class="lines">
      <strong>
        "{place.name} "
        if pairing is not none and not was_met {
          <span class="badge success">"Repeat spared "</span>
        } else if pairing is none and was_met {
          <span class="badge warning">"Reopened "</span>
        }
      </strong>
      if pairing is some(used) {
        transcript = state.on_file.cases[student].transcript
        titles = used.award.lines.map(line => transcript[line].course.title)
        <small>"Met by {all_of(titles)}, as {used.award.counts_as}"</small>
      } else {
        <small>"Needs {any_of(place.courses)}"</small>
        <BegunSets student={student} place={at}/>
        <Remedies student={student} place={at}/>
      }
    </span>
  </li>
}

view BegunSets(student: Size, place: Size) {
  for set in gaps.begun_sets(state.trial.cohort, student, place) key set {
    missing = missing_from(state.on_file.cases[student], set)
    verb = if missing.size == 1 { "is" } else { "are" }
    <small class="begun">
      " {all_of(missing)} {verb} missing from {set.course.college} {their_codes(set)}"
    </small>
  }
}

view Remedies(student: Size, place: Size) {
  for (remedy, gain) in gaps.that_would_meet(open_gaps.all, student, place) key remedy {
    <span class="remedy">
      <span>
        " Met if {their_titles(remedy)} counts as {remedy.counts_as else ""}{price(gain)} "
      </span>
      <button
        class="small"
        aria-label="Try {short_name(remedy)}"
        on.click={proposal.try_now(remedy)}
      >
        "Try"
      </button>
    </span>
  }
}
