.trials { flex: 1; outline: none; container-type: inline-size }
#trials-heading { margin-right: auto }
.empty { padding-block: 2.5rem }

.scores { display: grid; grid-template-columns: repeat(3, 1fr); gap: 0.5rem; margin: 0 0 0.25rem }
.scores div { display: flex; flex-direction: column-reverse; justify-content: start; gap: 0; padding: 0.6rem 0.75rem; border-radius: 0.5rem; background: color-mix(in srgb, var(--required-text) 9%, transparent) }
.scores dt { font-size: 0.75rem; line-height: 1.3; color: var(--muted-foreground) }
.scores dd { margin: 0; font: 600 1.6rem/1.2 var(--font-heading); color: var(--required-text) }
.scores small { font: 0.75rem var(--font-sans); color: var(--muted-foreground) }
.is-idle div { background: var(--paper) }
.is-idle dd { color: var(--muted-foreground) }

.held-back { display: flex; align-items: center; justify-content: space-between; gap: 0.75rem; margin-block: 0.5rem; overflow-wrap: anywhere }
.held-back button { flex: none }

ul { margin: 0; padding: 0; list-style: none }
.trial { display: grid; grid-template-columns: 1fr 1fr auto; align-items: center; gap: 0.25rem 0.75rem; margin: 0; padding: 0.55rem 0 }
.trial + .trial { border-top: 1px solid var(--border) }
.effect strong { color: var(--required-text) }
.who { grid-column: 1 / -1 }
.buttons { display: flex; align-items: center; gap: 2px }

@container (width < 32rem) {
  .trial { grid-template-columns: 1fr auto }
  .effect { grid-area: 2 / 1 / 3 / 3 }
  .scores small { display: block }
}
