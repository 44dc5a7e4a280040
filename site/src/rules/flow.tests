import ./credits { Split }

fn is_near(a: F64, b: F64) -> Bool { (a - b).abs() < 0.000001 }

expect lay_out([Group { name: "Elm", split: Split {} }]) is none

test "all the credit is drawn, in proportion, inside the picture" (amounts: List<[u8; 4]>) {
  groups = List.filled_by(amounts.size, at => {
    parts = amounts[at].map(units => Credits.units(units))
    Group {
      name: "{at}",
      split: Split { required: parts[0], elective: parts[1], surplus: parts[2], refused: parts[3] },
    }
  })

  flow = lay_out(groups) else return
  expect flow.sources.size <= 10
  expect flow.sources.sum(source => source.bar.credits) == total(groups).earned()

  var bottom = 0.0
  for source in flow.sources {
    expect source.bar.top > bottom
    bottom = source.bar.top + source.bar.height
  }

  expect bottom <= 100.0

  // Every bar and ribbon is drawn to the same scale.
  scale = trunk_height / F64(total(groups).earned().units)
  bars = flow.sources.map(it => it.bar) + flow.stages.values() + flow.outcomes.values()
  expect bars.all(bar => is_near(bar.height, scale * F64(bar.credits.units)))
  expect flow.ribbons.all(ribbon => is_near(ribbon.height, scale * F64(ribbon.credits.units)))

  // The ribbons that leave a source tile it.
  for source in flow.sources {
    var top = source.bar.top
    for ribbon in flow.ribbons.filter(it => it.label.starts_with("{source.name}, ")) {
      expect is_near(ribbon.from, top)
      top += ribbon.height
    }

    expect is_near(top, source.bar.top + source.bar.height)
  }

  // The ribbons that join the trunk tile it, with each outcome's together.
  var edge = trunk_top
  for outcome, bar in flow.outcomes {
    [outflow, ..] = flow.ribbons.filter(it => it.outcome == outcome) else panic("it has a ribbon")
    expect is_near(outflow.from, edge) and outflow.to == bar.top
    for inflow in flow.ribbons.filter(it => it.outcome == outcome and it != outflow) {
      expect is_near(inflow.to, edge)
      edge += inflow.height
    }

    expect is_near(edge, outflow.from + bar.height) and bar.top + bar.height <= 100.0
  }
}

test "the smallest sources are merged, under a name that no other source has" {
  groups = List.filled_by(11, at => Group {
    name: if at == 0 { "2 others" } else { "{at}" },
    split: Split { required: Credits.units(20 - at) },
  })

  flow = lay_out(groups) else panic("there's credit")
  expect flow.sources.map(it => it.name)
    == ["2 others", "1", "2", "3", "4", "5", "6", "7", "8", "2 others (2)"]
  expect flow.sources.filter(it => it.is_merged).map(it => it.bar.credits) == [0.21]
}

test "each outcome leaves the trunk at the last stage that it counts in" {
  flow = lay_out([Group { name: "Elm", split: Split { required: 1 } }]) else panic("there's credit")
  expect flow.ribbons[..4].map(it => (it.outcome, it.bend.0)) == [
    (:required, Stage.useful.x),
    (:elective, Stage.useful.x),
    (:surplus, Stage.accepted.x),
    (:refused, Stage.earned.x),
  ]
}
