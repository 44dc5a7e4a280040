// From the files to the figures, on drawn students of real size.
import random
import ./files/reading { read }
import ./files/sheets { Sheets }
import ./files/writing { equivalences_with }
import ./plain_college { College, Line, Match, student_count }
import ./rules/audit { Audit }
import ./rules/cohort { Cohort }
import ./rules/credits { Credits, Split }
import ./rules/equivalences { Equivalence }
import ./rules/focus { Facet, Focus }
import ./rules/records { Records }

// The model knows a student by their id, and the real code by their position.
fn id_of(student: Size, records: Records) -> Int {
  records.students[student].id.to_int() else panic("the ids are numbers")
}

// Checks each audit, and returns the requirements that are met and the credits that are lost.
fn compare(college: College, records: Records, audits: [Audit]) -> (Int, Credits) {
  expect audits.size == student_count
  var met = 0, lost: Credits = 0
  for at, audit in audits {
    student = id_of(at, records)
    used = audit.fit.flat_map(it => it.award.lines)
    awarded: List<Match> = audit.awarded.map(it => (it.lines, some(it.counts_as)))
    expect (audit.fit.size, audit.total.accepted()) == college.best_for(student)
    expect audit.total.required == college.required_for(student, awarded)
    expect audit.splits == college.splits_for(student, used, awarded)
    met += audit.fit.size
    lost += audit.splits.sum(it => it.surplus + it.refused)
  }

  (met, lost)
}

// Tries each equivalence that `draw` gives, and compares the audits, the forecasts and at last the
// download with the model.
fn check_trials(take college: College, count: Int, draw: fn(College, Int) -> Equivalence) {
  files = college.sheets()
  records = read(files)
  var trial = Cohort(records).trying([])
  var before = compare(college, records, trial.cohort.audits)
  for round in 0..count {
    next = draw(college, round)
    forecast = trial.cohort.preview(next)
    trial.effects.push(trial.cohort.add(next))
    college.equivalences.push(next)
    after = compare(college, records, trial.cohort.audits)
    expect (forecast.spared(), forecast.recovered()) == (after.0 - before.0, before.1 - after.1)

    // Nobody pays for a trial, unless they have a complete set, or two of their courses count as
    // the same one of ours.
    for gain in forecast.gains {
      student = id_of(gain.student, records)
      is_fair = gain.recovered >= 0 or college.has_rivals(student)
      expect gain.spared() > 0 or (gain.spared() == 0 and is_fair)
      expect college.has_a_set(student) or (gain.reopened == [] and is_fair)
    }

    before = after
  }

  reopened = read(Sheets { ..files, equivalences: equivalences_with(trial.effects, files) })
  expect compare(college, reopened, Cohort(reopened).audits) == before
}

test "audits, forecasts and the download agree with a plain model, through many trials" (
  seed: Int,
) {
  set_time_limit(120s)

  var rng = random.new(seed)
  drawn = College(edit rng)
  check_trials(drawn, 20, (college, _) => college.any_equivalence(edit rng))
}

test "they agree with sets too, and only a student with a complete set or a duplicate pays for a trial" (
  seed: Int,
) {
  set_time_limit(120s)

  var rng = random.new(seed)
  var drawn = College(edit rng)
  for _ in 0..6 { drawn.equivalences.push(drawn.any_set(edit rng)) }
  check_trials(drawn, 9, (college, round) => {
    set = college.any_set(edit rng)
    if round % 3 == 0 { return set }

    // A course from one of the sets is tried alone, which may break the set up.
    in_sets = college.equivalences.filter(it => it.is_set()).flat_map(it => it.courses())
    Equivalence { course: in_sets[rng.below(in_sets.size)], counts_as: set.counts_as }
  })
}

fn name_of(line: Line, facet: Facet) -> Text {
  match facet {
    :college => line.course.college
    :major => line.major
    :subject => line.subject
  }
}

test "each credit in focus goes under its own college, major or subject" (
  seed: Int,
  clicked: [Facet; 3],
  facet: Facet,
) {
  var rng = random.new(seed)
  college = College(edit rng)
  records = read(college.sheets())
  audits = Cohort(records).audits

  var focus = Focus {}, chosen = Map<Facet, Text>()
  for click in clicked[..rng.below(4)] {
    name = name_of(college.lines[rng.below(college.lines.size)], click)
    focus.toggle(click, name)
    if chosen.get(click) == name { _ = chosen.swap_remove(click) } else { chosen[click] = name }
  }

  var expected = Map<Text, Split>()
  for position in 0..records.students.size {
    for at, line in college.earned_by(id_of(position, records)) {
      edit split = expected.get_or_insert(name_of(line, facet), Split {})
      if chosen.all((it, name) => name_of(line, it) == name) {
        split.add(audits[position].splits[at])
      }
    }
  }

  expect Map.of(focus.groups(facet, records.students, audits), it => (it.name, it.split))
    == expected
}
