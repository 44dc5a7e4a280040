// Credits, and the four things that can become of them.

// Credits are exact to a hundredth, since converted quarter hours come to amounts such as 2.67.
pub type Credits = Decimal(2)

pub table Outcome | label: Str | meaning: Str {
  required        | "Required" | "Fills a degree requirement"
  elective        | "Elective" | "Counts as a free elective"
  surplus         | "Surplus"  | "Accepted, but of no use"
  refused         | "Refused"  | "Not accepted at all"
}

pub data Split {
  required: Credits = 0,
  elective: Credits = 0,
  surplus: Credits = 0,
  refused: Credits = 0,
}

pub fn Split.useful(self) -> Credits { @required + @elective }
pub fn Split.accepted(self) -> Credits { @useful() + @surplus }
pub fn Split.earned(self) -> Credits { @accepted() + @refused }
pub fn Split.lost(self) -> Credits { @surplus + @refused }

pub fn Split.part(self, outcome: Outcome) -> Credits {
  match outcome {
    :required => @required
    :elective => @elective
    :surplus => @surplus
    :refused => @refused
  }
}

pub fn Split.add(edit self, other: Split) {
  @required += other.required
  @elective += other.elective
  @surplus += other.surplus
  @refused += other.refused
}
