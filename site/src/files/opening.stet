// Opens the files that the browser kept, or else the sample.
import ../rules/records { Records }
import ../sample/sample
import ./reading
import ./sheets { Sheets }

// With a `problem`, the files would be refused if they were chosen today.
pub data OpenFiles {
  sheets: Sheets,
  records: Records,
  is_sample: Bool = false,
  problem: Text? = none,
}

// Kept files that can't be read give way to the sample.
pub fn open(kept: Sheets?) -> OpenFiles {
  sheets = kept else return open_sample()
  records = reading.read(sheets) catch problem {
    as_kept = reading.read_with(sheets, codes_as_kept) catch _ { return open_sample() }
    return OpenFiles { sheets, records: as_kept, problem: problem.sentence() }
  }

  OpenFiles { sheets, records }
}

fn open_sample() -> OpenFiles {
  sheets = sample.sheets()
  records = reading.read(sheets) catch _ { panic("the sample can't be read") }
  OpenFiles { sheets, records, is_sample: true }
}

// A browser may have kept files from before a blank at either end of a set was a problem. The plus
// beside the blank was then part of a code, and still is, so that their figures stay as they were.
fn codes_as_kept(cell: Str) -> List<Text> {
  var codes = reading.codes_in(cell)
  if codes.first() == "" { join_to_next(edit codes, 0) }
  if codes.last() == "" { join_to_next(edit codes, codes.size - 2) }
  codes
}

fn join_to_next(edit codes: List<Text>, at: Size) {
  next = codes.remove(at + 1)
  codes[at] = "{codes[at]} + {next}".trim()
}

expect codes_as_kept("A + B") == ["A", "B"] and codes_as_kept("A + + B") == ["A", "", "B"]
expect codes_as_kept("+ A + B +") == ["+ A", "B +"] and codes_as_kept("A + +") == ["A", "+"]
expect codes_as_kept("+") == ["+"] and codes_as_kept("+ +") == ["+ +"]
