import text_search
import widgets/combobox

// The list draws every option that it's given, so a long one is cut short.
const max_offered = 100

// A field that suggests the labels which have every word typed, in any order.
pub view Picker(labels: [Text], edit text: Text, ...combobox.Combobox) {
  live matches = matching(labels, @text)

  <combobox.Combobox
    text={@text}
    options={@matches[..min(@matches.size, max_offered)]}
    mode={:auto_highlight}
    on.input={@text = value}
    on.pick={@text = value}
    ...
  >
    view row(label) { {label} }
  </combobox.Combobox>
}

// Once a label is chosen the rest are offered too, but it stays first, so that Enter keeps it.
fn matching(labels: [Text], typed: Str) -> List<Text> {
  if labels.has(typed) { return labels.sorted_by(label => label != typed) }
  labels.filter(label => typed.words().all(word => text_search.contains(label, word)))
}
