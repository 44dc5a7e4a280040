.facet { --bar-height: 4px; margin-bottom: 0.9rem }

header { display: flex; justify-content: space-between; padding: 0.2rem 0.5rem }
header > * { margin: 0; font: 600 0.6875rem/1.4 var(--font-sans); letter-spacing: 0.06em; text-transform: uppercase; color: var(--muted-foreground) }

/* A college may have dozens of senders, which would push everything else down the page. */
.facet-choices { max-height: 26rem; overflow-y: auto; scrollbar-width: thin }

.choice { display: flex; flex-wrap: wrap; align-content: space-between; align-items: start; gap: 2px 0.5rem; width: 100%; padding: 0.2rem 0.5rem 0.35rem; border-radius: 0.4rem; font-size: 0.8125rem; line-height: 1.35; text-align: start }
.choice:hover { background: var(--card) }
.choice[aria-pressed="true"] { background: var(--card); box-shadow: inset 0 0 0 1.5px var(--primary-text); font-weight: 600 }
.name { flex: 1; overflow-wrap: anywhere; white-space: normal }
.lost, .is-vacant { color: var(--muted-foreground); font-variant-numeric: tabular-nums }

.chips { display: flex; flex-wrap: wrap; align-items: center; gap: 0.4rem; min-height: 2rem; font-size: 0.8125rem; outline: none }
.chips button { height: auto; max-width: 100%; border-radius: 1rem; overflow-wrap: anywhere; white-space: normal }

@media (width < 52rem) {
  .facet { margin-bottom: 0.4rem }
  .facet-choices { display: flex; gap: 0.25rem; overflow-x: auto }
  .choice { flex: 0 0 10rem; padding-block: 0.45rem 0.6rem; background: var(--card) }
}
