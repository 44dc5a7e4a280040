.split-bar { display: flex; width: 100%; min-width: 5rem; height: var(--bar-height, 0.55rem); overflow: hidden; border-radius: 3px; background: var(--border) }
.split-bar span { background: var(--tone) }
.above-link { display: block; width: 100%; position: relative; z-index: 1; cursor: pointer }

@media (prefers-reduced-motion: no-preference) {
  .split-bar span { transition: width 0.45s }
}
