// From the files to the figures, on drawn students of real size.
import random
import ./files/reading { read }
import ./files/sheets { Sheets }
import ./files/writing { equivalences_with }
import ./plain_college { College, Line, student_count }
import ./rules/audit { Audit }
import ./rules/cohort { Cohort }
import ./rules/credits { Credits, Split }
import ./rules/equivalences { Equivalence }
import ./rules/focus { Facet, Focus }
import ./rules/records { Records }

// Checks each audit, and returns the requirements that are met and the credits that are lost.
fn compare(college: College, records: Records, audits: [Audit]) -> (Int, Credits) {
  expect audits.size == student_count
  var met = 0, lost: Credits = 0
  for at, audit in audits {
    student = records.students[at].id.to_int() else panic("the ids are numbers")
    used = audit.fit.flat_map(it => it.courses())
    awarded = audit.awarded.map(it => (it.courses(), some(it.counts_as)))
    expect (audit.fit.size, audit.total.accepted()) == college.best_for(student)
    expect audit.total.required == college.required_for(student, awarded)
    expect audit.splits == college.splits_for(student, used, awarded)
    met += audit.fit.size
    lost += audit.splits.sum(it => it.surplus + it.refused)
  }

  (met, lost)
}

test "audits, forecasts and the download agree with a plain model, through many trials" (
  seed: Int,
) {
  set_time_limit(120s)

  var rng = random.new(seed)
  var college = College(edit rng)
  files = college.sheets()
  records = read(files)
  var trial = Cohort(records).trying([])
  var before = compare(college, records, trial.cohort.audits)
  for _ in 0..20 {
    next = college.any_equivalence(edit rng)
    forecast = trial.cohort.preview(next)
    trial.effects.push(trial.cohort.add(next))
    college.equivalences.push(next)
    after = compare(college, records, trial.cohort.audits)
    expect (forecast.spared(), forecast.recovered()) == (after.0 - before.0, before.1 - after.1)

    // Nobody pays for another's gain, unless two of their courses count as the same one of ours.
    for gain in forecast.gains {
      student = records.students[gain.student].id.to_int() else panic("the ids are numbers")
      expect gain.reopened == []
      expect gain.recovered >= 0 or college.has_rivals(student)
    }

    before = after
  }

  reopened = read(Sheets { ..files, equivalences: equivalences_with(trial.effects, files) })
  expect compare(college, reopened, Cohort(reopened).audits) == before
}

test "they agree with sets too, and only a student with a complete set or a duplicate pays for a trial" (
  seed: Int,
) {
  set_time_limit(120s)

  var rng = random.new(seed)
  var college = College(edit rng)
  for _ in 0..6 { college.equivalences.push(college.any_set(edit rng)) }
  files = college.sheets()
  records = read(files)
  var trial = Cohort(records).trying([])
  var before = compare(college, records, trial.cohort.audits)
  for round in 0..9 {
    // A course from one of the sets is tried alone, which may break the set up.
    var next = college.any_set(edit rng)
    if round % 3 > 0 {
      sets = college.equivalences.filter(it => it.is_set()).flat_map(it => it.courses())
      next = Equivalence { course: sets[rng.below(sets.size)], counts_as: next.counts_as }
    }

    forecast = trial.cohort.preview(next)
    trial.effects.push(trial.cohort.add(next))
    college.equivalences.push(next)
    after = compare(college, records, trial.cohort.audits)
    expect (forecast.spared(), forecast.recovered()) == (after.0 - before.0, before.1 - after.1)
    for gain in forecast.gains {
      student = records.students[gain.student].id.to_int() else panic("the ids are numbers")
      is_fair = gain.recovered >= 0 or college.has_rivals(student)
      expect gain.spared() > 0 or (gain.spared() == 0 and is_fair)
      expect college.has_a_set(student) or (gain.reopened == [] and is_fair)
    }

    before = after
  }

  reopened = read(Sheets { ..files, equivalences: equivalences_with(trial.effects, files) })
  expect compare(college, reopened, Cohort(reopened).audits) == before
}

fn name_of(line: Line, facet: Facet) -> Text {
  match facet {
    :college => line.course.college
    :major => line.major
    :subject => line.subject
  }
}

test "each credit in focus goes under its own college, major or subject" (
  seed: Int,
  clicked: [Facet; 3],
  facet: Facet,
) {
  var rng = random.new(seed)
  college = College(edit rng)
  records = read(college.sheets())
  audits = Cohort(records).audits

  var focus = Focus {}, chosen = Map<Facet, Text>()
  for click in clicked[..rng.below(4)] {
    name = name_of(college.lines[rng.below(college.lines.size)], click)
    focus.toggle(click, name)
    if chosen.get(click) == name { _ = chosen.swap_remove(click) } else { chosen[click] = name }
  }

  var expected = Map<Text, Split>()
  for position, student in records.students {
    for at, line in college.earned_by(student.id.to_int() else panic("the ids are numbers")) {
      edit split = expected.get_or_insert(name_of(line, facet), Split {})
      if chosen.all((it, name) => name_of(line, it) == name) {
        split.add(audits[position].splits[at])
      }
    }
  }

  expect Map.of(focus.groups(facet, records.students, audits), it => (it.name, it.split))
    == expected
}
