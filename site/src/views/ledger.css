.ledger { --bar-height: 0.75rem; }
dl { display: grid; grid-template-columns: repeat(4, auto); gap: 0.75rem 3.5rem; margin: 0; }
dt { display: flex; align-items: center; gap: 0.4rem; font-weight: 600; color: var(--foreground); }
dd { margin: 0; }
.term { position: relative; }
.amount { font-size: 1.7rem; font-weight: 650; line-height: 1.25; letter-spacing: -0.02em; white-space: nowrap; }

.term:not(.is-input) dt::before {
  content: "";
  width: 0.65rem;
  height: 0.65rem;
  border-radius: 3px;
  background: var(--ink);
}

/* The four figures read as an equation. */
.term:not(.is-input)::before {
  content: "+";
  position: absolute;
  inset: 1.15rem auto auto -2.5rem;
  font-size: 1.5rem;
  color: var(--muted-foreground);
}

.term.is-input + .term::before { content: "="; }

.share-bar {
  display: flex;
  gap: 2px;
  height: var(--bar-height, 0.3rem);
  border-radius: 1rem;
  overflow: hidden;
  background: var(--muted);
}

.share-bar span { min-width: 3px; background: var(--ink); }

@media (max-width: 44rem) {
  dl { grid-template-columns: 1fr 1fr; column-gap: 1rem; }
  .term:not(.is-input)::before { display: none; }
}
