// The records behind the flow, a tab for each kind.
import widgets/tabs
import ./equivalence_table { EquivalenceTable }
import ./requirement_table { RequirementTable }
import ./student_table { StudentTable }

table Kind     | label: Str {
  students     | "Students"
  equivalences | "Equivalences"
  requirements | "Requirements"
}

pub view Tables() {
  var shown = Kind.students

  <section class="panel card tables" aria-label="Records">
    <tabs.Tabs
      id="records"
      aria-label="Records"
      items={Kind.all}
      selected={@shown}
      on.select={@shown = value}
    >
      view label(kind) { {kind.label} }
    </tabs.Tabs>
    <tabs.Panel id="records">
      match @shown {
        :students => <StudentTable/>
        :equivalences => <EquivalenceTable/>
        :requirements => <RequirementTable/>
      }
    </tabs.Panel>
  </section>
}
