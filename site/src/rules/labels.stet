// Tells apart things whose names happen to be the same.

// Gives each item a label of its own. That's its name, with a number after it if the name is taken.
pub fn labeled<T: Copy + Equal>(items: [T], name_of: fn(T) -> Text) -> Map<Text, T> {
  // No item hides another.
  claim result.values() == items

  var labels = Map<Text, T>()
  for item in items {
    label = unused(name_of(item), it => labels.has(it))
    labels[label] = item
  }

  labels
}

// This is empty if the item has none.
pub fn label_of<T: Equal>(item: T, labels: Map<Text, T>) -> Text {
  for label, other in labels {
    if other == item { return label }
  }

  ""
}

pub fn unused(name: Str, is_taken: fn(Str) -> Bool) -> Text {
  var label = Text(name), number = 1
  while is_taken(label) {
    number += 1
    label = "{name} ({number})"
  }

  label
}

test "a name that's taken gets the first number that isn't" {
  names: List<Text> = ["A", "A (2)", "B", "A", "A (2)"]
  expect labeled(names, name => name).keys() == ["A", "A (2)", "B", "A (3)", "A (2) (2)"]
}
