@import "stet/look";

@palette { color: #1f5f7a; gray: warm }

:root {
  --font-heading: "Iowan Old Style", Charter, Georgia, "Liberation Serif", serif;
  --font-dials: ui-monospace, Menlo, Consolas, "Liberation Mono", monospace;
  --desk: light-dark(#f2ede2, #161513);
  --paper: light-dark(#fffefb, #23211e);
  --background: var(--paper);
  --wash: light-dark(#f5f1e8, #302d28);
  --rule: light-dark(#e2dccd, #45413a);

  /* Each cause of a change keeps its color all over the page. */
  --use: light-dark(#2a6a86, #62aecf);
  --price: light-dark(#7449ab, #bb9af0);
  --catch-up: light-dark(#c8481a, #ff8f5e);
  --plan: light-dark(#94690a, #e3b94f);
  --instalment: #e8b93f;  /* The plan's color, light enough to stand out against the other bars. */
  --refund: light-dark(#237a4f, #62cb96);
}

html, body { background: var(--desk); font-variant-numeric: tabular-nums; }
h1, h2, h3, p { margin: 0; }
h1, h2, h3 { font-family: var(--font-heading); font-weight: 700; }

.sheet {
  padding: 1.1rem clamp(0.9rem, 2vw, 1.5rem);
  border: 1px solid var(--rule);
  border-radius: 10px;
  background: var(--paper);
}

section.sheet { margin-top: 1.5rem; }
section.sheet > h2 { font-size: 1.65rem; }
.intro { max-width: 48rem; margin: 0.3rem 0 1rem; font-size: 0.95rem; }

/* The numbered steps of the timeline */

.step > header {
  display: flex;
  flex-wrap: wrap;
  align-items: center;
  justify-content: space-between;
  gap: 0.35rem 1rem;
  margin-bottom: 0.45rem;
}

.step h2 { display: flex; align-items: center; gap: 0.5rem; font: 600 0.95rem var(--font-sans); }

.step h2::before {
  counter-increment: step;
  content: counter(step);
  flex: none;
  width: 1.3rem;
  border-radius: 50%;
  background: var(--foreground);
  color: var(--paper);
  font-size: 0.75rem;
  line-height: 1.3rem;
  text-align: center;
}

.inline { display: flex; align-items: center; gap: 0.4rem; font-size: 0.85rem; font-weight: 400; }
.inline input { height: 1.75rem; min-height: 0; padding: 0 0.4rem; text-align: center; }
input:invalid { outline: 2px solid var(--catch-up); }

/* Charts */

/* A month is as wide as it has days, so a date is at the same place in every row. */
.months {
  position: relative;
  display: grid;
  grid-template-columns: 31fr 31fr 30fr 31fr 30fr 31fr 31fr 28fr 31fr 30fr 31fr 30fr;
}

.months > * { min-width: 0; }
.month-name { display: block; padding-top: 0.2rem; font-size: 0.75rem; text-align: center; }
.plot { position: relative; display: block; }
.baseline { position: absolute; inset-inline: 0; border-top: 1px solid var(--muted-foreground); }
.block { position: absolute; inset-inline: 14%; }

.figure {
  position: absolute;
  left: 50%;
  translate: -50%;
  font-size: 0.78rem;
  white-space: nowrap;
  -webkit-text-stroke: 3px var(--paper);
  paint-order: stroke;
}

.legend {
  display: flex;
  flex-wrap: wrap;
  gap: 0.1rem 0.9rem;
  margin: 0;
  padding: 0;
  color: var(--muted-foreground);
  font-size: 0.78rem;
  list-style: none;
}

.legend li { display: flex; align-items: center; gap: 0.35rem; margin: 0; }
.swatch { width: 0.8rem; height: 0.8rem; }

.ink-read { background: var(--use); }
.ink-estimated { background: color-mix(in srgb, var(--use) 38%, var(--paper)); }
.ink-catch_up { background: var(--catch-up); }
.ink-instalment { background: var(--instalment); }
.ink-charges { box-sizing: border-box; border: 1px solid var(--muted-foreground); }
.ink-refund { background: var(--refund); }
.ink-last_year { height: 0; border-top: 2px dotted var(--foreground); }

.ink-given_back {
  outline: 1.5px dashed var(--refund);
  outline-offset: -1.5px;
  background: color-mix(in srgb, var(--refund) 12%, transparent);
}

@media (max-width: 46rem) {
  .figure, .month-name { font-size: 0.62rem; letter-spacing: -0.03em; }
}

/* High contrast would take away every fill. So the charts keep their inks, on the reader's own
   background, and each bar has an outline in the color of the reader's text. */
@media (forced-colors: active) {
  :root { --paper: Canvas; --wash: Canvas; --foreground: CanvasText; --muted-foreground: CanvasText; }
  .step h2::before { forced-color-adjust: none; }
  .block, .swatch, .figure { forced-color-adjust: none; color: CanvasText; }
  .ink-read, .ink-estimated, .ink-catch_up, .ink-instalment, .ink-refund { outline: 1px solid; outline-offset: -1px; }
  .ink-given_back { outline-color: CanvasText; }
}
