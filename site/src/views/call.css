.call { scroll-margin: 1rem; }
header { display: flex; flex-wrap: wrap; align-items: center; gap: 0.25rem 0.75rem; }
h2 { margin: 0; font-size: 1.15rem; overflow-wrap: anywhere; }
h3 { margin: 0; font-size: 0.8rem; font-weight: 500; color: var(--muted-foreground); }
.source { margin-inline-start: auto; }

.drawing {
  display: grid;
  grid-template-columns: auto minmax(0, 1fr);
  align-items: center;
  gap: 0.35rem 1rem;
}

.lane { display: flex; }

/* A block has no padding or border of its own, so that its width is true to its length. */
.block {
  container-type: inline-size;
  position: relative;
  display: flex;
  flex-direction: column;
  align-items: center;
  justify-content: center;
  height: 2.9rem;
  font-size: 0.82rem;
  line-height: 1.25;
  white-space: nowrap;
}

.block > * { position: relative; }
.block button { position: absolute; inset: 0 1.5px; height: auto; border-radius: 6px; }
.block button:hover { background: color-mix(in oklab, var(--ink) 14%, transparent); }

.block::before {
  content: "";
  position: absolute;
  inset: 0 1.5px;
  border: 1.5px solid var(--ink);
  border-radius: 6px;
  background: color-mix(in oklab, var(--ink) 14%, var(--card));
}

/* Three stitches cross the seam between two fragments. */
.piece-present + .piece-present::after {
  content: "";
  position: absolute;
  inset: calc(50% - 10px) auto auto 0;
  translate: -50%;
  width: min(18px, 40cqw);
  height: 20px;
  background: repeating-linear-gradient(var(--foreground) 0 2px, transparent 2px 9px);
  rotate: -10deg;
  pointer-events: none;
}

.piece-missing, .piece-to_come, .ghost { color: var(--muted-foreground); }
:is(.piece-missing, .piece-to_come, .ghost)::before { border-style: dashed; background: none; }
.piece-to_come::before { mask-image: linear-gradient(to right, black 30%, transparent); }
.ghost { --ink: var(--duplicate); }
.resent .block:not(.ghost)::before { content: none; }
.resent .block { height: 1.6rem; }
.bands .block::before { background: color-mix(in oklab, var(--ink) 32%, var(--card)); }

.bands .rounding::before, .piece-disputed::before {
  --stripe: color-mix(in oklab, var(--ink) 35%, var(--card));
  background: repeating-linear-gradient(135deg, var(--stripe) 0 3px, var(--card) 3px 6px);
}

.axis { grid-column: -2; font-size: 0.78rem; color: var(--muted-foreground); }
.axis div { container-type: inline-size; display: flex; justify-content: space-between; }
.axis span { padding: 0 0.35rem; border-left: 1px solid; }
.axis .finish { border-left: 0; border-right: 1px solid; }

/* Words that wouldn't fit are left to the block's tooltip. */
@container (width < 8.5rem) { .axis .finish { opacity: 0; } }
@container (width < 3.8rem) { .block span, .bands b, .axis span { opacity: 0; font-size: 0; } }
@container (width < 2rem) { .block b { opacity: 0; font-size: 0; } }

.verdict { display: flex; gap: 0.5rem; margin: 0; }
.verdict :global(svg) { flex: none; margin-top: 0.2em; color: var(--ink); }

@media (max-width: 44rem) {
  .drawing { grid-template-columns: minmax(0, 1fr); }
  .source { margin: 0; }
}
