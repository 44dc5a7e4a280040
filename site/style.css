@import "stet/look";

@palette { color: #14695f; gray: warm }

:root {
  --font-heading: "Iowan Old Style", Charter, "Palatino Linotype", Georgia, serif;
  --paper: light-dark(#f6f3ec, #151413);
  --required-text: light-dark(#0d6a5c, #5fd0bb);
  --elective-text: light-dark(#25659e, #8cc0f0);
  --surplus-text: light-dark(#8a5a00, #f0bf5c);
  --refused-text: light-dark(#b23a2b, #ff9583);
}

:root:has(:modal) { overflow: hidden }
body { background: var(--paper) }

/* Useful credit has cool colors and lost credit has warm ones, wherever it's drawn. */
.is-required { --tone: light-dark(#12806f, #2fb39c); --tone-text: var(--required-text) }
.is-elective { --tone: #62a5e0; --tone-text: var(--elective-text) }
.is-surplus { --tone: #eeb03b; --tone-text: var(--surplus-text) }
.is-refused { --tone: light-dark(#d4503d, #ea6a56); --tone-text: var(--refused-text) }

.page { max-width: 100rem; margin-inline: auto; padding: 0 clamp(0.75rem, 2vw, 1.75rem) 3rem }
.page > .alert { margin: 1rem 0 0 }

.masthead { display: flex; align-items: center; gap: 1rem; min-height: 3.5rem; border-bottom: 1px solid var(--border) }
.masthead h1 { display: flex; align-items: center; gap: 0.5rem; margin: 0 auto 0 0; font-size: 1.1rem; color: var(--primary-text) }

.panel { --background: var(--card); padding: 1rem; border: 1px solid var(--border); border-radius: 0.75rem; background: var(--card) }
.panel > header { display: flex; flex-wrap: wrap; align-items: center; justify-content: space-between; gap: 0.5rem; margin-bottom: 0.5rem }
.panel h2 { margin: 0; font-size: 1.1rem }

dialog h3 { margin: 0 0 0.5rem; font-size: 1rem }

.hint { margin: 0 0 0.6rem; font-size: 0.8125rem; line-height: 1.4; color: var(--muted-foreground) }

/* A name with its details, each on a line of its own. */
.lines { display: grid; min-width: 0; font-size: 0.8125rem; line-height: 1.35; overflow-wrap: anywhere }
.lines strong { font-size: 0.875rem; font-weight: 600 }
.lines small { font-size: 0.75rem; color: var(--muted-foreground) }

.dashboard {
  display: grid;
  grid-template:
    "summary summary summary"
    "facets  flow    gaps"
    "tables  tables  tables" / 13.5rem minmax(0, 1fr) 22rem;
  gap: 1rem;
  padding-top: 1.1rem;
}

.area-summary { grid-area: summary }
.area-facets { grid-area: facets }
.area-flow { grid-area: flow; display: flex; flex-direction: column; gap: 1rem }
.area-gaps { grid-area: gaps }
.area-tables { grid-area: tables }

@media (width < 76rem) {
  .dashboard { grid-template: "summary summary" "facets flow" "facets gaps" "tables tables" / 13rem minmax(0, 1fr) }
}

@media (width < 52rem) {
  .masthead { flex-wrap: wrap; row-gap: 0; padding-block: 0.5rem }
  .source-name { order: 1; width: 100%; font-size: 0.75rem }
  .dashboard { grid-template: "summary" "facets" "flow" "gaps" "tables" / minmax(0, 1fr) }
}
