import text_search
import widgets/combobox

// The list draws every option that it's given, so a long one is cut short.
const max_offered = 100

// A field that suggests the labels which have every word typed, in any order.
pub view Picker(labels: [Text], edit text: Text, ...combobox.Combobox) {
  live matches = matching(labels, @text)

  <combobox.Combobox
    text={@text}
    options={first_few(@matches)}
    mode={:auto_highlight}
    on.input={@text = value}
    on.pick={@text = value}
    ...
  >
    view row(label) { {label} }
  </combobox.Combobox>
}

// A field for several of the labels, which offers no more once it has `most`.
pub view MultiPicker(
  labels: [Text],
  chosen: [Text],
  most: Int,
  edit text: Text,
  on.choose: List<Text>,
  ...combobox.MultiSelect,
) {
  live is_full = chosen.size >= most
  live matches = if @is_full { [] } else { matching(labels, @text) }

  <combobox.MultiSelect
    chosen={chosen.map(option_for)}
    options={first_few(@matches).map(option_for)}
    no_options={if @is_full { "There's no room for more." } else { "Nothing matches." }}
    on.search={@text = value}
    on.change={on.choose(value.map(option => option.value))}
    ...
  />
}

fn option_for(label: Str) -> combobox.Option { combobox.Option { value: label, label } }
fn first_few(labels: [Text]) -> List<Text> { labels[..min(labels.size, max_offered)] }

// Once a label is chosen the rest are offered too, but it stays first, so that Enter keeps it.
fn matching(labels: [Text], typed: Str) -> List<Text> {
  if labels.has(typed) { return labels.sorted_by(label => label != typed) }
  labels.filter(label => typed.words().all(word => text_search.contains(label, word)))
}
