// The equivalences that are being tried, and what they'd spare.
import browser
import icons { Icon }
import widgets/toasts
import ../files/writing
import ../rules/effect { Effect }
import ../rules/limit { Overload, too_many_for }
import ../state
import ./equivalence_name { EquivalenceName, short_name }
import ./gains { Gains }
import ./proposal
import ./words { amount, credit_count }

pub view Trials() {
  <section class="panel trials" aria-labelledby="trials-heading" tabindex="-1">
    <header>
      <h2 id="trials-heading">"What if?"</h2>
      if not state.plan.tried.is_empty() {
        <button
          class="small ghost"
          data-tip="Save the equivalences, with these added"
          on.click={download()}
        >
          <Icon name={icons.download}/>"Download"
        </button>
        <button class="small ghost" on.click={stop_all()}>
          <Icon name={icons.rotate_ccw}/>"Stop all"
        </button>
      }
      <button class="small" on.click={proposal.open()}>
        <Icon name={icons.plus}/>"Try any equivalence"
      </button>
    </header>
    <Scores/>
    for overload in state.held_back key overload.equivalence { <HeldBack overload={overload}/> }
    if state.trial.effects.is_empty() {
      <p class="empty">
        "Try a missing equivalence, and everyone who took that course is fitted again. Nothing on file changes."
      </p>
    }
    <ul>
      for effect in state.trial.effects.reversed() key effect.equivalence {
        <TrialRow effect={effect}/>
      }
    </ul>
  </section>
}

fn download() {
  text = writing.equivalences_with(state.trial.effects, state.files.sheets) catch _ {
    panic("the files in use have been read before")
  }

  Files.download(File([text], "proposed-equivalences.csv"))
}

action stop_all() {
  overlap if running

  stopped = state.plan.tried + state.held_back.map(it => it.equivalence)
  state.stop_trials(stopped)
  notice = "Stopped {stopped.size.with_noun("trial", "trials")}."
  if await toasts.show_with_button(notice, "Undo") { state.start_trials(stopped) }
}

// These are for all students, whatever the focus.
view Scores() {
  trial = state.trial
  places = state.on_file.cases.sum(case => case.degree.places.size)

  <dl class="scores" class.is-idle={trial.effects.is_empty()}>
    <div><dt>"Repeated courses spared"</dt><dd>{trial.spared().with_commas()}</dd></div>
    <div><dt>"Lost credits recovered"</dt><dd>{amount(trial.recovered())}</dd></div>
    <div>
      <dt>"Requirements met, all students"</dt>
      <dd>{trial.cohort.met().with_commas()}<small>" of {places.with_commas()}"</small></dd>
    </div>
  </dl>
}

view HeldBack(overload: Overload) {
  name = short_name(overload.equivalence)

  <div class="alert warning held-back">
    <span>
      "{name} isn't being tried, since {too_many_for(state.records.students[overload.student])}. "
    </span>
    <button
      class="small"
      aria-label="Forget {name}"
      on.click={state.stop_trials([overload.equivalence])}
    >
      "Forget it"
    </button>
  </div>
}

view TrialRow(effect: Effect) {
  var is_open = false

  <li class="trial">
    <EquivalenceName equivalence={effect.equivalence}/>
    <span class="lines effect">
      <strong>"Spares {effect.spared().with_noun("repeated course", "repeated courses")} "</strong>
      <small>
        "{effect.gains.size.with_noun("student", "students")} refitted · {credit_count(effect.recovered())} recovered"
      </small>
    </span>
    <span class="buttons">
      <button
        class="small ghost"
        aria-label="Who gains from {short_name(effect.equivalence)}"
        aria-expanded={@is_open}
        on.click={@is_open = not @is_open}
      >
        "Who"<Icon name={if @is_open { icons.chevron_up } else { icons.chevron_down }}/>
      </button>
      <button
        class="small ghost icon"
        aria-label="Stop trying {short_name(effect.equivalence)}"
        data-tip="Stop trying this"
        on.click={state.stop_trials([effect.equivalence])}
      >
        <Icon name={icons.x}/>
      </button>
    </span>
    // What a trial takes from a student shows without being asked for.
    shown = effect.gains.filter(gain => @is_open or gain.has_a_price())
    if @is_open or not shown.is_empty() { <div class="who"><Gains gains={shown}/></div> }
  </li>
}
