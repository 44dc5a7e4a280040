// A course or a set of a student's, and one of our courses that it counts as.

// A course or a complete set, as the positions of its lines in the transcript. They're in order, so
// a set is the same value however its courses were named.
pub type Lines = List<Size> where it.size > 0 and is_rising(it)

pub fn is_rising(positions: [Size]) -> Bool {
  claim result == every later in 0..positions.size {
    every earlier in 0..later { positions[earlier] < positions[later] }
  }

  for at in 1..positions.size {
    if positions[at - 1] >= positions[at] { return false }
  }

  true
}

pub proof fn the_same_lines_are_equal(a: Lines, b: Lines) {
  claim (a == b) == every line: Size { a.has(line) == b.has(line) }

  if every line: Size { a.has(line) == b.has(line) } { same_members_sorted(a, b, (x, y) => x < y) }
}

pub fn is_set(lines: Lines) -> Bool { lines.size > 1 }

// Checking a fit asks this very often, and plain loops are quicker than `any` in a browser.
pub fn overlap(a: Lines, b: Lines) -> Bool {
  claim result == any line in a { b.has(line) }

  for line in a {
    for other in b {
      if line == other { return true }
    }
  }

  false
}

// `credits` has each line's, in hundredths.
pub fn credits_on(lines: Lines, credits: [Int]) -> Int { lines.sum(line => credits[line]) }

// A student's *candidates* are all the awards that they could be given. Those that they are given
// are *awarded*.
pub data Award { lines: Lines, counts_as: Text }

// Whether two awards can't both be made. Sets that only overlap can.
pub fn Award.excludes(self, other: Award) -> Bool {
  (@counts_as == other.counts_as or @lines == other.lines) and self != other
}

// The most credits come first, and then the first in the transcript. A set is ahead of any part of
// it, even if the rest earned nothing.
pub fn Award.rank(self, credits: [Int]) -> (Int, Size, Int, List<Size>, Text) {
  (-credits_on(@lines, credits), @lines[0], -@lines.size, @lines, @counts_as)
}
