// How numbers and lists are written on the page.
import ../rules/credits { Credits }

// Whole amounts have no decimals, as in 1,200 and 2.5.
pub fn amount(value: Credits) -> Text {
  if value < 0 { return "−{amount(value.abs())}" }
  (whole, hundredths) = ((value.units / 100).with_commas(), value.units % 100)
  if hundredths == 0 { return whole }
  if hundredths % 10 == 0 {
    "{whole}.{hundredths / 10}"
  } else {
    "{whole}.{hundredths.zero_pad(2)}"
  }
}

pub fn signed(value: Credits) -> Text {
  if value > 0 { "+{amount(value)}" } else { amount(value) }
}

pub fn credit_count(value: Credits) -> Text {
  if value.abs() == 1 { "{amount(value)} credit" } else { "{amount(value)} credits" }
}

pub fn share(part: Credits, whole: Credits) -> F64 {
  if whole == 0 { 0.0 } else { 100.0 * F64(part.units) / F64(whole.units) }
}

pub fn percent(part: Credits, whole: Credits) -> Text {
  "{share(part, whole).round().to_fixed(0)}%"
}

pub fn any_of(choices: [Text]) -> Text { listed(choices, "or") }
pub fn all_of(items: [Text]) -> Text { listed(items, "and") }

pub fn distinct(items: [Text]) -> List<Text> { Map.of(items, item => (item, true)).keys() }

fn listed(items: [Text], word: Str) -> Text {
  if items.size <= 2 { return items.join(" {word} ") }
  last = items.size - 1
  "{items[..last].join(", ")} {word} {items[last]}"
}

expect [any_of(["A"]), any_of(["A", "B"]), any_of(["A", "B", "C"])] == ["A", "A or B", "A, B or C"]
expect [amount(1200), amount(2.5), amount(2.05), amount(-0.5)] == ["1,200", "2.5", "2.05", "−0.5"]
expect percent(1, 8) == "13%" and percent(0, 0) == "0%"
