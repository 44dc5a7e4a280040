.summary { display: grid; gap: 0.35rem }
p { margin: 0 }
.headline { font: 600 clamp(1.35rem, 2.1vw, 1.9rem)/1.2 var(--font-heading); letter-spacing: -0.01em }
.headline em { font-style: normal; color: var(--refused-text) }
