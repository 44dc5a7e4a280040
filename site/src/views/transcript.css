.outcome-name { margin-right: 0.3rem; font-weight: 600; white-space: nowrap; color: var(--tone-text) }
.outcome-name::before { content: ""; display: inline-block; width: 0.5rem; height: 0.5rem; margin-right: 0.3rem; border-radius: 2px; background: var(--tone) }
