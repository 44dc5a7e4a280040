.reach { display: inline-flex; align-items: center; gap: 0.75rem }
.track { width: 8rem; border-radius: 3px; background: var(--border) }
.track span { display: block; height: 0.55rem; border-radius: 3px; background: var(--required-text) }
