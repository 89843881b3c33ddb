aside { display: flex; flex-direction: column; gap: 1rem; min-width: 0; }
.panel { gap: 0.4rem; padding: 0.75rem 1rem; }
header { display: flex; align-items: center; justify-content: space-between; min-height: 1.75rem; }
h2 { margin: 0; font-size: 0.95rem; }
ul { margin: 0 -0.5rem; padding: 0; list-style: none; }
li { position: relative; margin: 0; }
small:not(.danger) { color: var(--muted-foreground); }

.item {
  display: grid;
  grid-template-columns: minmax(0, 1fr);
  gap: 0;
  width: 100%;
  padding: 0.35rem 2.25rem 0.35rem 0.5rem;
  border-radius: var(--radius);
  text-align: start;
}

.item:hover { background: var(--muted); }
.item strong { overflow: hidden; font-weight: 550; text-overflow: ellipsis; white-space: nowrap; }

.item :global(svg) {
  position: absolute;
  inset: 50% 0.6rem auto auto;
  translate: 0 -50%;
  color: var(--muted-foreground);
}

.item :global(.share-bar) { margin-block: 0.2rem; }
.remove { position: absolute; inset: 0.35rem 0.25rem auto auto; color: var(--muted-foreground); }
li :global(.clock-warning) { margin: 0.25rem 0.5rem 0.5rem; font-size: 0.85rem; overflow-wrap: anywhere; }
.segmented { width: 100%; }
.segmented button { flex: 1; }
.closed-run { display: grid; gap: 0.4rem; margin-bottom: 0.4rem; }
.closed-run p { margin: 0; }
.privacy { padding-inline: 1rem; }

@media (max-width: 76rem) {
  aside { flex-flow: row wrap; }
  .panel { flex: 1 1 15rem; min-width: 0; }
  .privacy { flex-basis: 100%; }
}
