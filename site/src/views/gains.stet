// Who an equivalence helps, and how.
import ../rules/effect { Effect, Gain }
import ../state
import ./student_sheet { StudentLink }
import ./words { credit_count }

pub view Gains(effect: Effect) {
  helped = effect.helped()
  others = effect.gains.size - helped.size

  <ul class="gains">
    for gain in helped key gain.student {
      student = state.college.students[gain.student]
      <li><StudentLink id={student.id} name={student.name}/><span>" {describe(gain)}"</span></li>
    }
    if others > 0 {
      <li class="muted">"{others.with_noun("student gains", "students gain")} nothing."</li>
    }
  </ul>
}

fn describe(gain: Gain) -> Text {
  places = state.on_file.cases[gain.student].degree.places
  var parts = gain.newly_met.map(place => "meets {places[place].name}")
  if gain.recovered > 0 { parts.push("recovers {credit_count(gain.recovered)}") }
  parts.join(", ")
}
