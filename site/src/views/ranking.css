.ranking { display: flex; flex-direction: column; max-height: 36rem; padding-bottom: 0.5rem }
ol { margin: 0 -1rem; padding: 0 0.75rem 0 1rem; overflow-y: auto; list-style: none; outline: none; scrollbar-width: thin }

.gap { display: grid; grid-template-columns: 1.3rem minmax(0, 1fr) auto; gap: 0.3rem 0.4rem; margin: 0; padding: 0.65rem 0; border-top: 1px solid var(--border) }
.rank { font: 600 1rem/1.1 var(--font-heading); color: var(--muted-foreground) }
.name { display: block; text-align: start }
.name:hover :global(strong) { text-decoration: underline }
.buttons { display: flex; align-items: center; gap: 2px }
.cost { grid-column: 2 / -1; display: grid; grid-template-columns: 1fr 10.5rem; align-items: center; gap: 0.6rem }
.track span { display: block; height: 6px; border-radius: 3px; background: var(--refused-text) }
.figures { font-size: 0.75rem; text-align: end; color: var(--muted-foreground) }
.figures b { color: var(--refused-text) }

/* Beside the flow, the list takes its height from its neighbors, and scrolls. */
@media (width >= 76rem) {
  .ranking { height: 100%; max-height: none; contain: size }
}
