fn are_alike(a: Str, b: Str) -> Bool { Title(a).is_like(Title(b)) }

test "two parts of a sequence are alike only if they're the same part, in either numerals" {
  (roman, number) = each(("I", 1), ("II", 2), ("III", 3), ("IV", 4))
  other = each(1..=4)
  expect are_alike("Spanish {roman}", "Spanish {other}") == (number == other)
}

test "words count as the same if their first six letters are" {
  expect are_alike("Physics", "Physical")
  expect not are_alike("Physics", "Physiology")
}

test "a word that's repeated counts once" {
  expect not are_alike("Music History and Art History", "World History")
}

test "punctuation separates words" {
  mark = each(",", ":", "&", "-", "/", "(", ")", ".")
  expect are_alike("Art{mark}Law", "Law and Art")
}

expect are_alike("Cafe\u{301}\u{a0}Culture", "café culture")

test is_lab {
  "Biology I Lab"             => true
  "BIOLOGY  LABORATORY"       => true
  "Biology (lab)"             => true
  "Working with Cells Lab"    => true
  "Lab"                       => true
  "Biology WITH Lab"          => false
  "Biology (with Laboratory)" => false
  "Lab Safety"                => false
  "Matlab"                    => false
  "Biology Labs"              => false
  ""                          => false
}
