.chart {
  --left-gutter: 7.6rem;
  --right-gutter: 7.2rem;
  /* These have no units, so that a name's room can be counted in lines. The first two are in rem. */
  --height: 25;
  --label-size: 0.8125;
  --name-leading: 1.25;
  container-type: inline-size;
  position: relative;
  height: calc(var(--height) * 1rem);
  margin: 0.25rem var(--right-gutter) 0.5rem var(--left-gutter);
}

svg { position: absolute; width: 100%; height: 100%; overflow: visible }
.ribbon { fill: var(--tone); opacity: 0.62 }
.ribbon:hover { opacity: 0.9 }

.bar { position: absolute; width: 8px; border-radius: 2px; background: var(--tone, var(--foreground)) }
.label { position: absolute; font-size: calc(var(--label-size) * 1rem); line-height: 1.2 }
.label b { color: var(--foreground); font-variant-numeric: tabular-nums }

.source { right: 100% }
.source .label {
  top: 50%;
  right: 14px;
  translate: 0 -50%;
  display: block;
  width: max-content;
  max-width: calc(var(--left-gutter) - 10px);
  line-height: var(--name-leading);
  text-align: start; /* At the end, Chromium would push the ellipsis out of sight. */
  white-space: normal;
}

.name {
  display: -webkit-box;
  -webkit-box-orient: vertical;
  -webkit-line-clamp: round(down, var(--room) / 100 * var(--height) / (var(--label-size) * var(--name-leading)), 1);
  overflow: hidden;
  overflow-wrap: anywhere;
}

.source .label:enabled:hover { text-decoration: underline }
.source [aria-pressed="true"] { font-weight: 600 }

/* The stages are 24% of the width apart, so long figures get smaller. */
.stage { --figure-size: calc(24cqw / var(--figure-length) / 0.55); translate: -50% }
.stage .label { bottom: calc(100% + 6px); left: 50%; translate: -50%; text-align: center; white-space: nowrap; color: var(--muted-foreground) }
.stage b { display: block; font: 600 min(1.3rem, var(--figure-size))/1.2 var(--font-heading) }

.outcome { left: 100% }
.outcome .label { top: 50%; left: 16px; translate: 0 -50%; width: max-content; max-width: calc(var(--right-gutter) + 4px); color: var(--muted-foreground) }
.outcome strong { display: block; color: var(--tone-text) }
.outcome b { font-size: 1rem }

.change { position: absolute; top: 0; left: 3.9rem; padding: 0 0.3rem; border-radius: 1rem; font-size: 0.6875rem; font-weight: 600; line-height: 1.45; white-space: nowrap; color: var(--card); background: var(--tone-text) }

.legend { display: grid; grid-template-columns: repeat(auto-fit, minmax(8.5rem, 1fr)); gap: 0.5rem; margin: 0; font-size: 0.75rem; line-height: 1.35 }
.legend div { display: block; padding-left: 0.5rem; border-left: 3px solid var(--tone) }
.legend dt { font-weight: 600; color: var(--tone-text) }
.legend dd { margin: 0; color: var(--muted-foreground) }

@media (prefers-reduced-motion: no-preference) {
  .ribbon { transition: d 0.45s, opacity 0.15s }
  .bar { transition: top 0.45s, height 0.45s }
}

@media (width < 36rem) {
  .chart { --left-gutter: 4.6rem; --right-gutter: 4.6rem; --height: 23; --label-size: 0.6875; --name-leading: 1.05 }
  .source .label { right: 11px }
  .stage .label { font-size: 0.625rem }
  .outcome .label { left: 12px }
  .change { top: 0.4rem; left: auto; right: calc(100% + 16px) }
  .is-required .change { top: 1.3rem } /* Even on a thin bar, this clears the last stage's label. */
  .stage b { font-size: min(0.75rem, var(--figure-size)) }
  .outcome b { font-size: 0.75rem }
}
