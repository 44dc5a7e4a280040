import text_search
import widgets/combobox

// The list draws every option that it's given, so a long one is cut short.
const max_offered = 100

// A field that suggests the labels which have every word typed, in any order.
pub view Picker(labels: [Text], edit text: Text, ...combobox.Combobox) {
  live matches = if labels.has(@text) { labels } else { labels.filter(it => has_words(it, @text)) }

  <combobox.Combobox
    text={@text}
    options={@matches[..min(@matches.size, max_offered)]}
    mode={:auto_highlight}
    on.input={@text = value}
    on.pick={@text = value}
    ...
  >
    view row(label) { {label} }
  </combobox.Combobox>
}

fn has_words(label: Str, typed: Str) -> Bool {
  typed.words().all(word => text_search.contains(label, word))
}
