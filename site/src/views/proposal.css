/* Its top stays put as the forecast grows, so its height has to allow for the room above it. */
.proposal {
  --above: min(12dvh, 6rem);
  width: min(36rem, 100vw - 1.5rem);
  max-height: calc(100dvh - var(--above) - 0.75rem);
  margin-top: var(--above);
}

.forecast { min-height: 4.25rem; padding: 0.75rem; border-radius: 0.5rem; background: var(--paper) }
.forecast p { margin: 0 }
.forecast strong { color: var(--required-text) }
.field { display: grid; gap: 0.4rem }
