.files { width: min(38rem, 100vw - 1.5rem) }
.files :global(.drop-zone) { padding: 0.25rem 0.75rem 0.75rem; border: 1.5px dashed var(--border); border-radius: 0.6rem }
.files :global(.dropping) { border-color: var(--primary-text) }

ul { margin: 0; padding: 0; list-style: none }
li { display: grid; grid-template-columns: auto 1fr auto; align-items: center; gap: 0.75rem; margin: 0; padding: 0.55rem 0; border-bottom: 1px solid var(--border) }
.origin { margin-left: 0.25rem; font-weight: 400; color: var(--muted-foreground) }
.is-chosen > :global(svg), .is-chosen .origin { color: var(--required-text) }

.chooser { display: flex; align-items: center; justify-content: center; gap: 0.6rem; padding-top: 0.75rem }
.findings p { margin: 0.75rem 0 0; overflow-wrap: anywhere }
footer .ghost { margin-right: auto }
