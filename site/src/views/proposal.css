.proposal { width: min(36rem, 100vw - 1.5rem); margin-top: min(12vh, 6rem) }
.forecast { min-height: 4.25rem; padding: 0.75rem; border-radius: 0.5rem; background: var(--paper) }
.forecast p { margin: 0 }
.forecast strong { color: var(--required-text) }
.field { display: grid; gap: 0.4rem }
