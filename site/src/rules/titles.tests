fn are_alike(a: Str, b: Str) -> Bool { Title(a).is_like(Title(b)) }

test "two parts of a sequence are alike only if they're the same part, in either numerals" {
  (roman, number) = each(("I", 1), ("II", 2), ("III", 3), ("IV", 4))
  other = each(1..=4)
  expect are_alike("Spanish {roman}", "Spanish {other}") == (number == other)
}

test "words count as the same if their first six letters are" {
  expect are_alike("Physics", "Physical")
  expect not are_alike("Physics", "Physiology")
}

test "a word that's repeated counts once" {
  expect not are_alike("Music History and Art History", "World History")
}

test "punctuation separates words" {
  mark = each(",", ":", "&", "-", "/", "(", ")", ".")
  expect are_alike("Art{mark}Law", "Law and Art")
}

expect are_alike("Cafe\u{301}\u{a0}Culture", "café culture")

test is_lab {
  "Biology I Lab"             => true
  "BIOLOGY  LABORATORY"       => true
  "Biology (lab)"             => true
  "Working with Cells Lab"    => true
  "Lab"                       => true
  "Biology WITH Lab"          => false
  "Biology (with Laboratory)" => false
  "Lab Safety"                => false
  "Matlab"                    => false
  "Biology Labs"              => false
  ""                          => false
}

// All of Unicode's punctuation, and the keyboard's other signs, such as + and |.
fn every_mark() -> List<Text> {
  ranges = unicode.category_ranges("P") else panic("P is a category")
  ranges.chunks(2).list().flat_map(range => {
    List.filled_by(range[1] - range[0] + 1, at => "{Char(range[0] + at)}")
  }) + ["$", "+", "<", "=", ">", "^", "`", "|", "~"]
}

test "in judging labs, any mark does just what a space does" {
  title = each("Biology I Lab ", " Art Law Laboratory", "Biology with Lab", "Lab Safety", "Mat lab")
  for mark in every_mark() {
    for marked in [title.replace(" ", mark), title.replace(" ", " {mark}{mark} ")] {
      expect (lecture_key(marked), key_of(marked)) == (lecture_key(title), key_of(title))
      expect not is_lab(title) or Title(marked) == Title(title)
    }
  }
}

expect key_of("Café 2 生物") == "café2生物"
