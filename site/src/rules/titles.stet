// Judges from two titles whether their courses might be the same. It only suggests, and an
// evaluator who has read the syllabus decides.
import unicode

const filler: List<Text> = [
  "a", "an", "and", "college", "elementary", "elements", "for", "foundations", "fundamentals",
  "general", "in", "intro", "introduction", "introductory", "of", "principles", "survey", "the",
  "to", "with",
]

// Words count as the same if they begin alike, as "Statistics" and "Statistical" do.
const stem_size = 6

// `part` is the course's number in a sequence, such as 2 for "Calculus II".
pub type Title { stems: List<Text> = [], part: Int = 1 }

table part_number(word: Str) -> Int? {
  "i" or "1"   => 1
  "ii" or "2"  => 2
  "iii" or "3" => 3
  "iv" or "4"  => 4
  else         => none
}

pub fn Title.new(text: Str) -> Title {
  var title = Title {}
  for word in if is_lab(text) { bare_words(text) } else { words_of(text) } {
    stem = word.first_bytes(stem_size)
    if part_number(word) is some(part) {
      title.part = part
    } else if not filler.has(word) and not title.stems.has(stem) {
      title.stems.push(stem)
    }
  }

  title
}

// Other marks stay in their words, so that "C++" isn't like "C#".
fn words_of(title: Str) -> List<Text> {
  var plain = unicode.name_key(title)
  for mark in [",", ":", "&", "-", "/", "(", ")", "."] { plain = plain.replace(mark, " ") }
  unicode.words(plain).map(word => Text(word))
}

// In judging labs, every mark separates words.
fn bare_words(title: Str) -> List<Text> {
  words_of(unicode.split_where(title, unicode.is_punctuation_or_symbol).join(" "))
}

// A title without its capitals, spaces and punctuation.
pub fn key_of(title: Str) -> Text { bare_words(title).join("") }

// If a title is a lab's, this is the key that its lecture's would have. "Biology with Lab" is a
// lecture.
pub fn lecture_key(title: Str) -> Text? {
  var words = bare_words(title)
  last = try words.pop()
  if last != "lab" and last != "laboratory" { return none }
  if words.last() == "with" { none } else { words.join("") }
}

pub fn is_lab(title: Str) -> Bool { lecture_key(title) is not none }

// Titles are alike if they're the same part of a sequence, and share over half of their words.
pub fn Title.is_like(self, other: Title) -> Bool {
  shared = @stems.count(stem => other.stems.has(stem))
  @part == other.part and 4 * shared > @stems.size + other.stems.size
}

expect Title("Intro. to Statistical Methods").is_like(Title("Statistics"))
expect Title("Calculus 1").is_like(Title("CALCULUS"))
expect not Title("Calculus II").is_like(Title("Calculus I"))
expect not Title("World History").is_like(Title("Art History"))
expect not Title("Introduction").is_like(Title("Introduction"))
expect not Title("C++").is_like(Title("C#"))
