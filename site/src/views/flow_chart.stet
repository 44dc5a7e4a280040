// The ribbons are SVG, stretched to fit. The bars and labels are HTML, so that they keep their
// size.
import ../rules/credits { Outcome }
import ../rules/flow { Flow, lay_out }
import ../rules/focus { Facet }
import ../state
import ./facets { FocusChips }
import ./words { amount, credit_count, percent, signed }

pub view FlowChart() {
  var facet = Facet.college
  live layout = lay_out(state.groups(@facet, state.in_focus))

  <section class="panel" aria-labelledby="flow-heading">
    <header>
      <h2 id="flow-heading">"Where the credits go"</h2>
      <div class="segmented" role="group" aria-label="Start the flow from">
        for choice in Facet.all {
          <button class="small" aria-pressed={choice == @facet} on.click={@facet = choice}>
            "By {choice.name}"
          </button>
        }
      </div>
    </header>
    <FocusChips/>
    if @layout is some(layout) {
      <div class="chart">
        <Ribbons layout={layout}/>
        <Sources layout={layout} facet={@facet}/>
        <Stages layout={layout}/>
        <Outcomes layout={layout}/>
      </div>
    } else {
      <p class="empty">"There are no credits to follow here."</p>
    }
    <dl class="legend">
      for outcome in Outcome.all {
        <div class="is-{outcome.name}"><dt>{outcome.label}</dt><dd>{outcome.meaning}</dd></div>
      }
    </dl>
  </section>
}

view Ribbons(layout: Flow) {
  <svg viewBox="0 0 100 100" preserveAspectRatio="none" aria-hidden="true">
    for ribbon in layout.ribbons {
      <path
        class="ribbon is-{ribbon.outcome.name}"
        d={ribbon.path()}
        data-tip="{ribbon.label}: {credit_count(ribbon.credits)}"
      />
    }
  </svg>
}

view Sources(layout: Flow, facet: Facet) {
  for source in layout.sources {
    <div class="bar source" style.top="{source.bar.top}%" style.height="{source.bar.height}%">
      <button
        class="plain label"
        style.--room={source.label_room}
        data-tip={if source.is_merged { none } else { source.name }}
        disabled={source.is_merged}
        aria-pressed={state.in_focus.is_on(facet, source.name)}
        on.click={state.toggle_focus(facet, source.name)}
      >
        <span class="name"><bdi>{source.name}</bdi></span>
      </button>
    </div>
  }
}

view Stages(layout: Flow) {
  longest = layout.stages.values().map(bar => amount(bar.credits).size).max()

  for stage, bar in layout.stages {
    <div
      class="bar stage"
      style.--figure-length={longest}
      style.left="{stage.x}%"
      style.top="{bar.top}%"
      style.height="{bar.height}%"
    >
      <span class="label">"{stage.label} " <b>{amount(bar.credits)}</b></span>
    </div>
  }
}

view Outcomes(layout: Flow) {
  for outcome, bar in layout.outcomes {
    <div class="bar outcome is-{outcome.name}" style.top="{bar.top}%" style.height="{bar.height}%">
      <span class="label">
        <strong>"{outcome.label} "</strong>
        <b>{amount(bar.credits)}</b>
        " {percent(bar.credits, layout.stages[:earned].credits)}"
        change = bar.credits - state.totals_on_file.part(outcome)
        if change != 0 {
          <span class="change" tabindex="0" data-tip="Compared with the equivalences on file">
            " {signed(change)}"
          </span>
        }
      </span>
    </div>
  }
}
