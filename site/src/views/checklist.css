ul { margin: 0; padding: 0; list-style: none; outline: none }
li { display: grid; grid-template-columns: auto 1fr; gap: 0.6rem; margin: 0; padding: 0.45rem 0; border-top: 1px solid var(--border) }
li > :global(svg) { margin-top: 0.1rem; color: var(--muted-foreground) }
.is-met > :global(svg) { color: var(--required-text) }

.remedy { display: flex; align-items: center; justify-content: space-between; gap: 0.5rem; margin-top: 0.3rem; padding: 0.25rem 0.25rem 0.25rem 0.5rem; border-radius: 0.4rem; font-size: 0.75rem; color: var(--surplus-text); background: color-mix(in srgb, var(--surplus-text) 10%, transparent) }
.remedy button { flex: none }
li .begun { color: var(--surplus-text) }
