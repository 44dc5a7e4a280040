import ../small_college { small_records }
import ./cohort { Cohort }

fn grouped(focus: Focus, facet: Facet) -> List<Group> {
  records = small_records()
  focus.groups(facet, records.students, Cohort(records).audits)
}

expect total(grouped(Focus {}, each(Facet.all)))
  == Split { required: 15, elective: 5, surplus: 3.5, refused: 12 }

test "choices in different facets narrow each other, and choosing one again lets it go" {
  var focus = Focus {}
  focus.toggle(:subject, "Mathematics")
  focus.toggle(:major, "Psychology")
  expect grouped(focus, :college)
    == [Group { name: "Elm", split: Split { elective: 3 } }, Group { name: "Oak", split: Split {} }]

  focus.toggle(:major, "Psychology")
  expect total(grouped(focus, :college)) == Split { required: 12, elective: 5, surplus: 1 }
}
