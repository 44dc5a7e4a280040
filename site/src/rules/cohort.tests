import ../builders { equivalence }
import ../small_college { small_records }
import ./credits { Split }
import ./fit { fills }

test "each student is audited against their own degree" {
  expect Cohort(small_records()).audits.map(audit => audit.total) == [
    Split { required: 4, elective: 2, surplus: 3.5, refused: 3 },
    Split { required: 3, elective: 3, refused: 4 },
    Split { required: 8, refused: 5 },
  ]
}

test "an equivalence refits those who took the course, and can free another course to move" {
  effect = Cohort(small_records()).preview(equivalence("Elm", "MTH 2", "STAT 200"))

  // Ada's statistics takes over "Any mathematics", so that her calculus can meet "Calculus".
  expect effect.gains == [
    Gain { student: 0, newly_met: [1], recovered: 3 },
    Gain { student: 1, newly_met: [0], recovered: 0 },
  ]
}

test "two equivalences that compete for a place aren't both credited with it" {
  trial = Cohort(small_records())
    .trying([equivalence("Oak", "WLD 1", "ENGL 101"), equivalence("Oak", "WRT 1", "ENGL 101")])
  expect trial.effects.map(effect => (effect.spared(), effect.recovered())) == [(1, 2), (0, 1)]
}

// Whether two of a student's courses count as the same one of ours.
fn has_rivals(case: Case, equivalences: Equivalences) -> Bool {
  passed = Set.of(case.transcript.filter(it => it.grade.transfers).map(it => it.course.id))
  var codes = List<Text>()
  for course in passed { codes += equivalences.codes_for(course) }
  Set.of(codes).size < codes.size
}

test "only a duplicate costs a student anything, and a refit is as good as starting over" (
  picks: [(u8, u8?); 8],
) {
  records = small_records()
  (courses, codes) = (records.courses.keys(), records.catalog.keys())
  var cohort = Cohort(records)
  for (course, code) in picks {
    before = copy cohort.audits
    _ = cohort.add(Equivalence {
      course: courses[Int(course) % courses.size],
      counts_as: code.map(it => codes[Int(it) % codes.size]),
    })

    for student, audit in cohort.audits {
      expect before[student].fit.all(pairing => fills(audit.fit, pairing.place))
      expect has_rivals(cohort.cases[student], cohort.equivalences)
        or audit.total.lost() <= before[student].total.lost()
      fresh = Audit(cohort.cases[student], cohort.equivalences)
      expect (audit.fit.size, audit.total) == (fresh.fit.size, fresh.total)
    }
  }
}
