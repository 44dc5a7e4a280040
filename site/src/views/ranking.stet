// The missing equivalences, with the costliest first.
import icons { Icon }
import ../open_gaps
import ../rules/effect { Effect }
import ../state
import ./equivalence_name { EquivalenceName, short_name }
import ./proposal
import ./words { credit_count }

pub view Ranking() {
  <section class="panel ranking" aria-labelledby="ranking-heading">
    <header><h2 id="ranking-heading">"Missing equivalences"</h2></header>
    <p class="hint">
      "These courses look like ours, but aren't on file as ours. The ones that make students repeat the most come first. Click one to see who."
    </p>
    if open_gaps.ranking.is_empty() {
      <p class="empty">"No lookalike course costs these students anything."</p>
    }
    <ol tabindex="-1">
      for at, gap in open_gaps.ranking key gap.equivalence {
        <Gap gap={gap} rank={at + 1} most={open_gaps.ranking.first()?.spared() else 0}/>
      }
    </ol>
    if not state.plan.ruled_out.is_empty() {
      <button class="small ghost" on.click={open_gaps.bring_back(copy state.plan.ruled_out)}>
        "Bring back {state.plan.ruled_out.size} ruled out"
      </button>
    }
  </section>
}

view Gap(gap: Effect, rank: Int, most: Int) {
  name = short_name(gap.equivalence)

  <li class="gap">
    <span class="rank" aria-hidden="true">"{rank}"</span>
    <button
      class="plain name"
      aria-label="Who would gain from {name}"
      on.click={proposal.open_on(gap.equivalence)}
    >
      <EquivalenceName equivalence={gap.equivalence}/>
    </button>
    <span class="buttons">
      <button class="small" aria-label="Try {name}" on.click={proposal.try_now(gap.equivalence)}>
        "Try"
      </button>
      <button
        class="small ghost icon"
        aria-label="Rule out {name}"
        data-tip="They aren't the same course"
        on.click={open_gaps.rule_out(gap.equivalence)}
      >
        <Icon name={icons.x}/>
      </button>
    </span>
    <span class="cost">
      <span class="track"><span style.width="{100 * gap.spared() / max(most, 1)}%"></span></span>
      <span class="figures">
        <b>{gap.spared().with_noun("repeat", "repeats")}</b>
        if gap.recovered() < 0 {
          " · would cost {credit_count(gap.recovered().abs())}"
        } else {
          " · {credit_count(gap.recovered())} lost"
        }
      </span>
    </span>
  </li>
}
