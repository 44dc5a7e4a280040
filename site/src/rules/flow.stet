// Lays out the flow of credit from its sources to the four outcomes. Every position is a percentage
// of the drawing's width or height, and every height is in proportion to the credit that it shows.
import ./credits { Credits, Outcome }
import ./focus { Group, total }
import ./labels

const trunk_top = 15.0
const trunk_height = 58.0
const outcomes_top = 12.0
const outcome_gap = 9.0
const max_source_gap = 7.0
const stage_width = 24.0

// Any more labels than this would run into each other.
const max_sources = 10

pub table Stage | label: Str | x: F64 {
  earned        | "Earned"   | 28.0
  accepted      | "Accepted" | 52.0
  useful        | "Useful"   | 76.0
}

table last_stage(outcome: Outcome) -> Stage {
  :refused               => :earned
  :surplus               => :accepted
  :required or :elective => :useful
}

pub data Bar { credits: Credits, top: F64, height: F64 }

// A source that `is_merged` stands for several small ones. Its label is centered on its bar, and
// may be `label_room` high, which takes in half of the gap on each side.
pub data Source { key name: Text, is_merged: Bool, bar: Bar, label_room: F64 }

// A band that's level at `from`, bends between the two x's of `bend`, and is then level at `to`.
pub data Ribbon {
  key label: Text,
  outcome: Outcome,
  credits: Credits,
  height: F64,
  span: (F64, F64),
  bend: (F64, F64),
  from: F64,
  to: F64,
}

pub data Flow {
  sources: List<Source> = [],
  stages: Map<Stage, Bar> = Map(),
  outcomes: Map<Outcome, Bar> = Map(),
  ribbons: List<Ribbon> = [],
}

// Returns none if there's no credit to draw.
pub fn lay_out(groups: [Group]) -> Flow? {
  whole = total(groups)
  if whole.earned() == 0 { return none }
  scale = trunk_height / F64(whole.earned().units)

  var flow = Flow {}
  flow.stages[:earned] = bar_of(whole.earned(), trunk_top, scale)
  flow.stages[:accepted] = bar_of(whole.accepted(), trunk_top, scale)
  flow.stages[:useful] = bar_of(whole.useful(), trunk_top, scale)

  var inlets = Map<Outcome, F64>(), above = 0.0
  for index, outcome in Outcome.all {
    inlets[outcome] = trunk_top + above
    bar = bar_of(whole.part(outcome), outcomes_top + above + F64(index) * outcome_gap, scale)
    flow.add_outcome(outcome, bar, inlets[outcome])
    above += bar.height
  }

  flow.add_sources(groups, edit inlets, scale)
  flow
}

fn bar_of(credits: Credits, top: F64, scale: F64) -> Bar {
  Bar { credits, top, height: F64(credits.units) * scale }
}

fn Flow.add_outcome(edit self, outcome: Outcome, bar: Bar, from: F64) {
  leaves_at = last_stage(outcome).x
  @outcomes[outcome] = bar
  @ribbons.push(Ribbon {
    label: outcome.label,
    outcome,
    credits: bar.credits,
    height: bar.height,
    span: (Stage.earned.x, 100.0),
    bend: (leaves_at, leaves_at + stage_width),
    from,
    to: bar.top,
  })
}

// `inlets` has the height at which the next ribbon for each outcome joins the trunk.
fn Flow.add_sources(edit self, groups: [Group], edit inlets: Map<Outcome, F64>, scale: F64) {
  shown = with_smallest_merged(groups.filter(group => group.split.earned() > 0))
  gap = min(max_source_gap, (100.0 - trunk_height) / F64(shown.size))
  var top = max(gap / 2.0, trunk_top - gap * F64(shown.size - 1) / 2.0)
  for group in shown {
    bar = bar_of(group.split.earned(), top, scale)
    is_merged = not groups.has(group)
    @sources.push(Source { name: group.name, is_merged, bar, label_room: bar.height + gap })
    for outcome in Outcome.all {
      Bar { credits, height, .. } = bar_of(group.split.part(outcome), top, scale)
      span = (0.0, Stage.earned.x)
      label = "{group.name}, {outcome.name}"
      @ribbons.push(Ribbon {
        label,
        outcome,
        credits,
        height,
        span,
        bend: span,
        from: top,
        to: inlets[outcome],
      })

      inlets[outcome] += height
      top += height
    }

    top += gap
  }
}

fn with_smallest_merged(groups: [Group]) -> List<Group> {
  if groups.size <= max_sources { return groups }
  small = groups.sorted_by(group => group.split.earned())[..groups.size - max_sources + 1]
  name = labels.unused("{small.size} others", it => groups.any(group => group.name == it))
  groups.filter(group => not small.has(group)) + [Group { name, split: total(small) }]
}

pub fn Ribbon.path(self) -> Text {
  (left, right) = @span
  (start, end) = @bend
  upper = curve(start, @from, end, @to)
  lower = curve(end, @to + @height, start, @from + @height)
  "M{left} {@from.to_fixed(2)} {upper} H{right} V{(@to + @height).to_fixed(2)} {lower} H{left} Z"
}

// Goes level to the first point, and then in an S to the second.
fn curve(x1: F64, y1: F64, x2: F64, y2: F64) -> Text {
  middle = (x1 + x2) / 2.0
  "H{x1} C{middle} {y1.to_fixed(2)} {middle} {y2.to_fixed(2)} {x2} {y2.to_fixed(2)}"
}
