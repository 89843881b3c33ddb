@import "stet/look";

@palette { color: #0f766e; gray: warm }

:root {
  --radius: 8px;
  --background: var(--card);
  --desk: light-dark(#f4f2ed, #121110);
  --billed: light-dark(#14907f, #3cc4b0);
  --held: light-dark(#d9503c, #f58a76);
  --duplicate: light-dark(#8f8a9e, #9d98ad);
  --peak: light-dark(#e8a013, #f2b53d);
  --off-peak: light-dark(#4a5cc5, #8c9bf5);
}

/* Each of these classes sets the color that the element and its parts are drawn in. */
.is-billed { --ink: var(--billed); }
.is-held { --ink: var(--held); }
.is-duplicate { --ink: var(--duplicate); }
.is-peak { --ink: var(--peak); }
.is-off_peak { --ink: var(--off-peak); }

html, body { background: var(--desk); }
body { font-variant-numeric: tabular-nums; }

.top {
  display: flex;
  flex-wrap: wrap;
  align-items: center;
  gap: 0.5rem 1rem;
  padding: 0.6rem 1.25rem;
  background: var(--card);
  border-bottom: 1px solid var(--border);
}

.top h1 { display: flex; align-items: center; gap: 0.6rem; margin: 0; font-size: 1.1rem; }

.top h1 svg {
  width: 2rem;
  height: 2rem;
  padding: 0.4rem;
  border-radius: var(--radius);
  color: var(--primary-foreground);
  background: var(--primary);
}

.bench {
  display: grid;
  grid-template-columns: 18.5rem minmax(0, 1fr);
  gap: 1rem;
  max-width: 100rem;
  margin: auto;
  padding: 1rem 1.25rem 3rem;
}

.bench > main { display: flex; flex-direction: column; gap: 1rem; min-width: 0; }

.panel {
  display: flex;
  flex-direction: column;
  gap: 0.75rem;
  padding: 1rem 1.25rem;
  background: var(--card);
  border: 1px solid var(--border);
  border-radius: 12px;
}

.tag {
  padding: 0.1rem 0.55rem;
  border-radius: 1rem;
  font-size: 0.8rem;
  font-weight: 600;
  white-space: nowrap;
  color: color-mix(in oklab, var(--ink) 55%, var(--foreground));
  background: color-mix(in oklab, var(--ink) 16%, var(--card));
}

.band-totals { margin-bottom: 1rem; }
.band-totals > div { padding-top: 0; border-top: 0; }
.call-link { font-weight: 600; white-space: nowrap; }
.results tr:has(.is-shown) { --row-background: color-mix(in oklab, var(--primary) 9%, var(--card)); }
.history { --gap: 0; margin-inline-start: auto; }
.notice { grid-column: 1 / -1; }

/* Toasts stay above a dialog, so they move out of the corner where its buttons are. */
.toasts.over-editor { --toasts-inset: 1rem 1rem auto auto; }

.editor { width: 46rem; }
.editor-wide { width: 58rem; }
.editor form { gap: 0.75rem; max-width: none; grid-template-columns: minmax(0, 1fr); }
.editor h2, .editor p { margin: 0; }
.editor h3 { margin: 0.25rem 0 0; padding-top: 0.75rem; border-top: 1px solid var(--border); font-size: 0.95rem; }
.editor footer { justify-content: flex-end; }
.fields { display: grid; grid-template-columns: repeat(4, minmax(0, 1fr)); gap: 0.75rem; align-items: end; }
.fields :is(select, label > input:not([type="checkbox"])) { width: 100%; }
.fields .double { grid-column: span 2; }
.fields .long-note { grid-column: 2 / -1; }
.field-note { display: flex; align-items: center; min-height: 2rem; }
.period input { width: auto; }
.period [aria-pressed] { padding-inline: 0.5rem; }
.period [aria-pressed="true"] { background: color-mix(in oklab, var(--peak) 40%, var(--card)); }
.consequences { display: grid; gap: 0.5rem; margin: 0; }
.labelled { display: grid; }
.labelled > label { margin-bottom: 0.375rem; }

/* Only the body scrolls. Its padding leaves room for a field's focus ring. */
.pins-buttons[open] { display: flex; flex-direction: column; }
.pins-buttons form { min-height: 0; grid-template-rows: auto minmax(0, 1fr) auto; }
.pins-buttons form > footer { margin-top: -0.5rem; padding-top: 1rem; border-top: 1px solid var(--border); }

.editor-body {
  position: relative;
  display: grid;
  grid-template-columns: minmax(0, 1fr);
  grid-auto-rows: max-content;
  gap: 0.75rem;
  margin: -0.25rem;
  padding: 0.25rem 0.25rem 0.75rem;
  overflow-y: auto;
}

.editor .records {
  --code-min-height: 14rem;
  --code-max-height: 42vh;
  display: grid;
  grid-template-columns: minmax(0, 1fr);
  gap: 0.5rem;
}

@media (max-width: 76rem) {
  .bench { grid-template-columns: minmax(0, 1fr); padding-inline: 0.75rem; }

  /* The long table goes last, so that the batches and the tariff stay within reach. */
  .bench > main { display: contents; }
  .bench > aside { order: 1; }
  .results { order: 2; }
}

@media (max-width: 44rem) {
  .fields { grid-template-columns: repeat(2, minmax(0, 1fr)); }
  .results [role="tab"] .badge { display: none; }
}
