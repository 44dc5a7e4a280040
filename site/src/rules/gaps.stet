// Finds the equivalences that seem to be missing, and ranks them by what they cost students.
import ./cohort { Cohort }
import ./effect { Effect, Gain }
import ./equivalences { Equivalence, distinct_sets }
import ./focus { Focus }
import ./reasons { missing_from }
import ./records { Course, CourseId, OwnCourse, Records }
import ./titles { Title, is_lab, key_of, lecture_key }

// The lookalikes, and then each lecture among them with each of its labs.
pub fn suggestions(records: Records) -> List<Equivalence> {
  claim every found in result { is_lookalike(found, records) or is_with_lab(found, records) }
  claim every lecture: Equivalence {
    if is_lookalike(lecture, records) {
      result.has(lecture) and has_each_lab(result, lecture, records)
    }
  }

  alone = lookalikes(records)
  labs = labs_by_lecture(records.courses)
  var sets = List<Equivalence>()
  for at, lecture in alone {
    invariant every done in alone[..at] { has_each_lab(sets, done, records) }

    sets += with_labs(lecture, records, labs)
  }

  alone + sets
}

// The labs' codes, by the college, the subject and the title that their lecture would have.
type Labs = Map<(Text, Text, Text), List<Text>>

fn labs_by_lecture(courses: Map<CourseId, Course>) -> Labs {
  claim are_labs_of(result, courses)

  var labs = Labs()
  for id, course in courses {
    invariant has_only_labs(labs, courses)
    invariant every done, lab in courses { _rest.has(done) or is_filed(done, lab, labs) }

    title = lecture_key(course.title) else continue
    labs.get_or_insert((id.college, course.subject, title), []).push(id.code)
  }

  labs
}

spec fn are_labs_of(labs: Labs, courses: Map<CourseId, Course>) -> Bool {
  has_only_labs(labs, courses) and every id, course in courses { is_filed(id, course, labs) }
}

spec fn has_only_labs(labs: Labs, courses: Map<CourseId, Course>) -> Bool {
  every key, codes in labs {
    every code in codes {
      courses.get(CourseId { college: key.0, code }) is some(lab)
        and lab.subject == key.1
        and lecture_key(lab.title) == key.2
    }
  }
}

spec fn is_filed(id: CourseId, course: Course, labs: Labs) -> Bool {
  title = lecture_key(course.title) else return true
  labs.get((id.college, course.subject, title)) is some(codes) and codes.has(id.code)
}

fn with_labs(alone: Equivalence, records: Records, labs: Labs) -> List<Equivalence> {
  proved require are_labs_of(labs, records.courses) and is_lookalike(alone, records)
  claim every set in result { is_with_lab(set, records) }
  claim has_each_lab(result, alone, records)

  lecture = records.courses[alone.course]
  codes = labs.get((alone.course.college, lecture.subject, key_of(lecture.title))) else return []
  if is_lab(lecture.title) { return [] }
  codes.map(code => Equivalence { ..alone, partners: [code] })
}

spec fn is_with_lab(set: Equivalence, records: Records) -> Bool {
  is_lookalike(Equivalence { ..set, partners: [] }, records) and any id, lab in records.courses {
    set.partners == [id.code] and is_lab_of(id, lab, set.course, records)
  }
}

spec fn has_each_lab(sets: [Equivalence], lecture: Equivalence, records: Records) -> Bool {
  every id, lab in records.courses {
    if is_lab_of(id, lab, lecture.course, records) {
      sets.has(Equivalence { ..lecture, partners: [id.code] })
    }
  }
}

spec fn is_lab_of(id: CourseId, lab: Course, lecture_id: CourseId, records: Records) -> Bool {
  records.courses.get(lecture_id) is some(lecture)
    and not is_lab(lecture.title)
    and id.college == lecture_id.college
    and lab.subject == lecture.subject
    and lecture_key(lab.title) == key_of(lecture.title)
}

// Pairs each course on a transcript with those of ours that have its subject and a similar title.
// A lab is paired only with a lab.
pub fn lookalikes(records: Records) -> List<Equivalence> {
  claim every found in result { is_lookalike(found, records) }
  claim every id, course in records.courses {
    every _, own in records.catalog {
      if look_alike(course, own) { result.has(Equivalence { course: id, counts_as: own.code }) }
    }
  }

  ours = records.catalog.map((_, own) => (own, Title(own.title)))
  var found = List<Equivalence>()
  for id, course in records.courses {
    invariant every done in found { is_lookalike(done, records) }

    title = Title(course.title)
    for (own, own_title) in ours {
      invariant every done in found { is_lookalike(done, records) }

      if own.subject == course.subject
          and title.is_like(own_title)
          and (not is_lab(course.title) or is_lab(own.title)) {
        found.push(Equivalence { course: id, counts_as: own.code })
      }
    }
  }

  found
}

spec fn is_lookalike(equivalence: Equivalence, records: Records) -> Bool {
  records.courses.get(equivalence.course) is some(course) and any _, own in records.catalog {
    equivalence.partners.is_empty()
      and equivalence.counts_as == own.code
      and look_alike(course, own)
  }
}

spec fn look_alike(theirs: Course, ours: OwnCourse) -> Bool {
  theirs.subject == ours.subject
    and Title(theirs.title).is_like(Title(ours.title))
    and (if is_lab(theirs.title) { is_lab(ours.title) })
}

// Tries each suggestion by itself, unless any of its courses already counts as one of ours.
pub fn measure(suggestions: [Equivalence], cohort: Cohort) -> List<Effect> {
  suggestions
    .filter(it => not it.courses().any(course => cohort.equivalences.counts_as_ours(course)))
    .map(it => cohort.preview(it))
}

// Puts first those that spare the most repeats, and then those that recover the most credit. Only
// students of the major in focus are counted, and a gap that costs them nothing is left out.
pub fn rank(gaps: [Effect], records: Records, focus: Focus) -> List<Effect> {
  claim every later, gap in result {
    every above in result[..later] {
      above.spared() > gap.spared()
        or (above.spared() == gap.spared() and above.recovered() >= gap.recovered())
    }
  }

  // The ranking has every gap in focus that costs its students something, and nothing else.
  claim every listed: Effect {
    result.has(listed) == any gap in gaps { is_listed_as(listed, gap, records, focus) }
  }

  var ranking = List<Effect>()
  for at, gap in gaps {
    invariant every listed: Effect {
      ranking.has(listed) == any done in gaps[..at] { is_listed_as(listed, done, records, focus) }
    }

    if not focus.shows_course(records.courses[gap.equivalence.course]) { continue }
    gains = gap.gains.filter(gain => focus.allows(:major, records.students[gain.student].major))
    narrowed = Effect { equivalence: gap.equivalence, gains }
    if gains.any(gain => gain.helps()) { ranking.push(narrowed) }
  }

  ranking.sorted_by(gap => (-gap.spared(), -gap.recovered().units))
}

spec fn is_listed_as(listed: Effect, gap: Effect, records: Records, focus: Focus) -> Bool {
  course = records.courses.get(gap.equivalence.course) else return false
  gains = gap.gains.filter(gain => {
    records.students.get(gain.student) is some(student) and focus.allows(:major, student.major)
  })

  focus.shows_course(course)
    and listed.equivalence == gap.equivalence
    and listed.gains == gains
    and any gain in gains {
      gain.newly_met.size > gain.reopened.size or gain.recovered > 0
    }
}

// The gaps that would each, by itself, meet one of a student's open requirements, with all that it
// would do for them.
pub fn that_would_meet(gaps: [Effect], student: Size, place: Size) -> List<(Equivalence, Gain)> {
  gaps.filter_map(gap => {
    gain = try gap.gains.first_where(it => it.student == student and it.newly_met.has(place))
    some((gap.equivalence, gain))
  })
}

// The sets that a student has passed only some of, and that would meet one of their open
// requirements. Those that lack fewest come first. None of our courses can be awarded again.
pub fn begun_sets(cohort: Cohort, student: Size, place: Size) -> List<Equivalence> {
  (case, fit) = (cohort.cases[student], cohort.audits[student].fit)
  wanted =
    case.degree.places[place].courses.filter(code => not fit.any(it => it.award.counts_as == code))
  begun = case.transcript
    .filter(attempt => attempt.grade.transfers)
    .flat_map(attempt => cohort.equivalences.sets_with(attempt.course.id))
    .filter(set => set.counts_as is some(code) and wanted.has(code) and not case.completes(set))
  distinct_sets(begun).sorted_by(set => missing_from(case, set).size)
}
