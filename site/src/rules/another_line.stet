// Passing another course doesn't cost credit. This file only proves that.
import ./audit { Audit, Case }
import ./equivalences { Equivalences }

// Another line, wherever it goes in a transcript, never lowers the credits accepted, unless the
// student has a complete set and then meets more requirements.
pub proof fn another_line_accepts_no_less(
  case: Case,
  longer: Case,
  added: Size,
  equivalences: Equivalences,
  before: Audit,
  after: Audit,
) {
  require added < longer.transcript.size and longer.transcript.without(added) == case.transcript
  require longer.degree == case.degree
  require case.is_right(before, equivalences) and longer.is_right(after, equivalences)
  claim after.total.accepted() >= before.total.accepted()
    or (longer.has_complete_set(equivalences) and after.fit.size > before.fit.size)
}
