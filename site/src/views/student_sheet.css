.student { --bar-height: 0.75rem; width: min(64rem, 100vw); max-width: none; container-type: inline-size }

.totals { display: flex; flex-wrap: wrap; gap: 0.5rem 2rem; margin: 0.75rem 0 1.5rem }
.totals div { display: block }
.totals dt { font-size: 0.75rem; font-weight: 600; color: var(--tone-text, var(--muted-foreground)) }
.totals dd { margin: 0; font: 600 1.4rem/1.2 var(--font-heading) }
.totals small { font: 0.75rem var(--font-sans); color: var(--muted-foreground) }

.halves { display: grid; grid-template-columns: minmax(0, 2fr) minmax(0, 3fr); gap: 2rem }

@container (width < 52rem) {
  .halves { grid-template-columns: minmax(0, 1fr) }
  .totals { column-gap: 1.1rem }
}
