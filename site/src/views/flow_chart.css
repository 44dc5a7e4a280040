.chart {
  --left-gutter: 7.6rem;
  --right-gutter: 7.2rem;
  position: relative;
  height: 25rem;
  margin: 0.25rem var(--right-gutter) 0.5rem var(--left-gutter);
}

svg { position: absolute; width: 100%; height: 100%; overflow: visible }
.ribbon { fill: var(--tone); opacity: 0.62 }
.ribbon:hover { opacity: 0.9 }

.bar { position: absolute; width: 8px; border-radius: 2px; background: var(--tone, var(--foreground)) }
.label { position: absolute; font-size: 0.8125rem; line-height: 1.25; white-space: nowrap }
.label b { color: var(--foreground); font-variant-numeric: tabular-nums }

.source { right: 100% }
.source .label {
  top: 50%;
  right: 14px;
  translate: 0 -50%;
  display: block;
  width: max-content;
  max-width: calc(var(--left-gutter) - 10px);
  overflow: hidden;
  text-overflow: ellipsis;
}

.source .label:enabled:hover { text-decoration: underline }
.source [aria-pressed="true"] { font-weight: 600 }

.stage { translate: -50% }
.stage .label { bottom: calc(100% + 6px); left: 50%; translate: -50%; text-align: center; color: var(--muted-foreground) }
.stage b { display: block; font: 600 1.3rem/1.2 var(--font-heading) }

.outcome { left: 100% }
.outcome .label { top: 50%; left: 16px; translate: 0 -50%; color: var(--muted-foreground) }
.outcome strong { display: block; color: var(--tone-text) }
.outcome b { font-size: 1rem }

.change { position: absolute; top: 0; left: 3.9rem; padding: 0 0.3rem; border-radius: 1rem; font-size: 0.6875rem; font-weight: 600; line-height: 1.45; color: var(--card); background: var(--tone-text) }

.legend { display: grid; grid-template-columns: repeat(auto-fit, minmax(8.5rem, 1fr)); gap: 0.5rem; margin: 0; font-size: 0.75rem; line-height: 1.35 }
.legend div { display: block; padding-left: 0.5rem; border-left: 3px solid var(--tone) }
.legend dt { font-weight: 600; color: var(--tone-text) }
.legend dd { margin: 0; color: var(--muted-foreground) }

@media (prefers-reduced-motion: no-preference) {
  .ribbon { transition: d 0.45s, opacity 0.15s }
  .bar { transition: top 0.45s, height 0.45s }
}

@media (width < 36rem) {
  .chart { --left-gutter: 4.6rem; --right-gutter: 4.6rem; height: 23rem }
  .label { font-size: 0.6875rem }
  .source .label { right: 11px; line-height: 1.05; text-align: end; white-space: normal }
  .stage .label { font-size: 0.625rem }
  .outcome .label { left: 12px }
  .change { top: 0.4rem; left: auto; right: calc(100% + 16px) }
  .stage b, .outcome b { font-size: 0.75rem }
}
