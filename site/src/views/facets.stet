// The lists of colleges, majors and subjects that move the focus.
import icons { Icon }
import ../rules/focus { Facet }
import ../state
import ./split_bar { SplitBar }
import ./words { percent }

// A facet's own choice doesn't narrow its list, so that the others can be compared with it.
pub view FacetList(facet: Facet) {
  live groups = state.groups(facet, state.in_focus.without(facet))

  <section class="facet facet-{facet.name}" aria-label={facet.heading}>
    <header><h2>{facet.heading}</h2><span>"Lost"</span></header>
    <div class="facet-choices">
      for group in @groups {
        <button
          class="plain choice"
          class.is-vacant={group.split.earned() == 0}
          aria-pressed={state.in_focus.is_on(facet, group.name)}
          on.click={state.toggle_focus(facet, group.name)}
        >
          <span class="name">"{group.name} "</span>
          <span class="lost">
            if group.split.earned() == 0 {
              "–"
            } else {
              "{percent(group.split.lost(), group.split.earned())}"
            }
          </span>
          <SplitBar split={group.split}/>
        </button>
      }
    </div>
  </section>
}

pub view FocusChips() {
  <div class="chips" tabindex="-1">
    for facet, name in state.in_focus.chosen {
      <button
        class="small"
        aria-label="Stop showing only {name}"
        on.click={state.toggle_focus(facet, name)}
      >
        {name}<Icon name={icons.x}/>
      </button>
    }
    if state.in_focus.chosen.is_empty() {
      <span class="muted">
        "Showing everyone. Click a college, major or subject to narrow it down."
      </span>
    } else {
      <button class="small ghost" on.click={state.clear_focus()}>"Show everyone"</button>
    }
  </div>
}
