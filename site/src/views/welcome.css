.sample {
  display: flex;
  flex-wrap: wrap;
  align-items: center;
  gap: 0.5rem;
  padding: 0.5rem 0.75rem 0.5rem 1.25rem;
  border-radius: 12px;
  background: color-mix(in oklab, var(--billed) 16%, var(--card));
}

.sample p { flex: 1 1 20rem; margin: 0; }
.sample button:not(.ghost) { background: var(--card); border: 1px solid var(--billed); }

.welcome { align-items: center; gap: 1.25rem; padding-block: 4rem; }
.welcome > :global(svg) { width: 3rem; height: 3rem; color: var(--billed); }
h2 { margin: 0; font-size: 1.5rem; text-align: center; }
ol { display: grid; gap: 0.5rem; margin: 0; }
