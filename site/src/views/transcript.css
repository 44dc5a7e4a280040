.outcome-name { margin-right: 0.3rem; font-weight: 600; white-space: nowrap; color: var(--tone-text) }
.outcome-name::before { content: ""; display: inline-block; width: 0.5rem; height: 0.5rem; margin-right: 0.3rem; border-radius: 2px; background: var(--tone) }

/* On a phone the columns close up, so that the outcome stays in view. */
@media (width < 36rem) {
  .transcript :global(table) { min-width: 0; table-layout: fixed }
  .transcript :global(:is(th, td)) { min-width: 0; padding-inline: 0.25rem }
  .transcript :global(th:is(:nth-child(2), :nth-child(3))) { width: 3.25rem }
}
