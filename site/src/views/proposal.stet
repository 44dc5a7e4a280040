// A form for trying any equivalence, which says what it would do before it's tried.
import widgets/dialog
import ../rules/effect { Effect }
import ../rules/equivalences { Equivalence, max_set_size }
import ../rules/labels { label_of, labeled }
import ../rules/records { CourseId }
import ../state
import ./dialog_head { DialogHead }
import ./equivalence_name { counted_as, course_title, target_name }
import ./gains { Gains }
import ./picker { MultiPicker, Picker }
import ./words { credit_count }

var is_open = false

// These are what's in the fields. Each means something only while it's one of the labels.
var theirs = ""
var partners = List<Text>()
var next_partner = ""
var ours = ""

live courses = labeled(state.records.courses.keys().sorted_by(course_label), course_label)
live targets = labeled(state.records.catalog.keys().map(code => some(code)) + [none], target_name)

live course = @courses.get(@theirs)
live partner_labels = @courses.keys().filter(label => can_join(@courses[label], @course))

// Those that were picked for another college's course drop out.
live joining = @partners.filter(label => @partner_labels.has(label))
live is_picking = not @next_partner.is_blank()
live proposed = if @is_picking { none } else { equivalence_of(@course, @joining, @ours) }
live is_new = @proposed is some(it) and not state.trial.cohort.equivalences.covers(it)
live objection = if @proposed is some(it) { state.objection_to(it) } else { none }
live can_try = @is_new and @objection is none

fn course_label(id: CourseId) -> Text { "{id.college} · {id.code} {course_title(id)}" }

// Our courses in the same subject are the likeliest, so they come first. Elective credit is last.
fn target_labels(chosen: CourseId?) -> List<Text> {
  subject = chosen.map(id => state.records.courses[id].subject)
  @targets.keys().sorted_by(label => {
    code = @targets[label] else return true
    subject != state.records.catalog[code].subject
  })
}

fn can_join(partner: CourseId, chosen: CourseId?) -> Bool {
  chosen is some(id) and partner.college == id.college and partner != id
}

fn equivalence_of(chosen: CourseId?, others: [Text], label: Str) -> Equivalence? {
  Equivalence {
    course: try chosen,
    partners: others.map(other => @courses[other].code),
    counts_as: try @targets.get(label),
  }
}

pub fn open(course: CourseId? = none) {
  @theirs = course.map(id => label_of(id, @courses)) else ""
  (@partners, @next_partner, @ours, @is_open) = ([], "", "", true)
}

pub fn open_on(equivalence: Equivalence) {
  open(course: equivalence.course)
  @partners = equivalence.courses()[1..].map(id => label_of(id, @courses))
  @ours = label_of(equivalence.counts_as, @targets)
}

// If it can't be tried, the form opens to say why.
pub fn try_now(equivalence: Equivalence) {
  if state.objection_to(equivalence) is none {
    state.start_trial(equivalence)
  } else {
    open_on(equivalence)
  }
}

fn submit() {
  if @can_try and @proposed is some(equivalence) {
    state.start_trial(copy equivalence)
    @is_open = false
  }
}

pub view ProposalDialog() {
  if not @is_open { return }

  <dialog.Dialog class="proposal" aria-label="Try an equivalence" on.close={@is_open = false}>
    <DialogHead title="Try an equivalence" on.close={@is_open = false}/>
    <form on.submit={submit()}>
      <label>
        "Their course"
        <Picker
          labels={@courses.keys()}
          text={edit @theirs}
          placeholder="A college, a code or a title"
          autofocus={@theirs == ""}
        />
      </label>
      <div class="field">
        <label for="partners">"Together with"</label>
        <MultiPicker
          id="partners"
          labels={@partner_labels}
          chosen={@joining}
          most={max_set_size - 1}
          text={edit @next_partner}
          placeholder="A lab or others, if any"
          on.choose={@partners = value}
        />
      </div>
      <label>
        "Would count as"
        <Picker
          labels={target_labels(@course)}
          text={edit @ours}
          placeholder="One of our courses, or elective credit"
        />
      </label>
      <div class="forecast" role="status"><Verdict/></div>
      <footer>
        <button type="button" on.click={@is_open = false}>"Cancel"</button>
        <button class="primary" disabled={not @can_try}>"Try it"</button>
      </footer>
    </form>
  </dialog.Dialog>
}

view Verdict() {
  if @course is none {
    <p class="muted">"Choose one of their courses from the list."</p>
  } else if @is_picking {
    <p class="muted">"Choose the course that goes with it from the list, or clear that field."</p>
  } else if @objection is some(objection) {
    <p>"It can't be tried, since {objection}."</p>
  } else if @proposed is some(equivalence) {
    if @is_new {
      <Forecast effect={state.trial.cohort.preview(equivalence)}/>
    } else {
      <p class="muted">"It already counts as that, so nothing would change."</p>
    }
  } else if @course is some(id) {
    <p class="muted">"Today: {counted_as(id)}. Choose what else it might count as."</p>
  }
}

view Forecast(effect: Effect) {
  credits = "{if effect.recovered() < 0 { "cost" } else { "recover" }} {credit_count(effect.recovered().abs())}"
  students = effect.gains.size.with_noun("student", "students")
  taken = if effect.equivalence.is_set() { "the whole set" } else { "it" }

  <p>
    <strong>
      "It would spare {effect.spared().with_noun("repeated course", "repeated courses")}"
    </strong>
    " and {credits}, for the {students} who took {taken}."
  </p>
  <Gains gains={effect.gains}/>
}
