// Who an equivalence helps, how, and at what price.
import ../rules/effect { Gain }
import ../state
import ./student_sheet { StudentLink }
import ./words { all_of, credit_count }

// A long list scrolls, so those who give something up come first.
pub view Gains(gains: [Gain]) {
  changed =
    gains.filter(it => it.has_a_price()) + gains.filter(it => it.helps() and not it.has_a_price())
  others = gains.size - changed.size

  <ul class="gains">
    for gain in changed key gain.student {
      student = state.records.students[gain.student]
      <li>
        <StudentLink id={student.id} name={student.name}/><span>" {benefit(gain)}"</span>
        <span class="price">{price(gain)}</span>
      </li>
    }
    if others > 0 {
      <li class="muted">"{others.with_noun("student gains", "students gain")} nothing."</li>
    }
  </ul>
}

fn benefit(gain: Gain) -> Text {
  places = state.on_file.cases[gain.student].degree.places
  var parts = gain.newly_met.map(place => "meets {places[place].name}")
  if gain.recovered > 0 { parts.push("recovers {credit_count(gain.recovered)}") }
  if parts.is_empty() { "gains nothing" } else { parts.join(", ") }
}

// What a student gives up, as the end of a sentence. It's empty if that's nothing.
pub fn price(gain: Gain) -> Text {
  places = state.on_file.cases[gain.student].degree.places
  var parts = gain.reopened.map(place => "{places[place].name} reopens")
  if gain.recovered < 0 { parts.push("it costs {credit_count(gain.recovered.abs())}") }
  if parts.is_empty() { return "" }
  ", {if gain.newly_met.is_empty() { "and" } else { "but" }} {all_of(parts)}"
}
