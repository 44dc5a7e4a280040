import ../rules/credits { Outcome, Split }
import ./words { amount, share }

// A bar whose four parts are in proportion to a split's.
pub view SplitBar(split: Split) {
  description = Outcome.all.map(it => "{amount(split.part(it))} {it.name}").join(", ")

  <span class="split-bar" role="img" aria-label={description} data-tip={description}>
    for outcome in Outcome.all {
      <span
        class="is-{outcome.name}"
        style.width="{share(split.part(outcome), split.earned())}%"
      ></span>
    }
  </span>
}

// This stands above its row's link, so that its tooltip shows. So it has to open the row itself.
pub view RowBar(split: Split, on.open) {
  <span class="above-link" role="presentation" on.click={on.open()}><SplitBar split={split}/></span>
}
