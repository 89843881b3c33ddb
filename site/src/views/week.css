.week { display: grid; grid-template-columns: auto 1fr; align-items: center; gap: 3px 0.5rem; }
small { font-size: 0.7rem; line-height: 1; color: var(--muted-foreground); }
.day { display: flex; height: 0.65rem; border-radius: 3px; overflow: hidden; }
.is-peak { background: var(--ink); }
.is-off_peak { background: color-mix(in oklab, var(--ink) 32%, var(--card)); }
.hours { grid-column: 2; display: flex; justify-content: space-between; margin-inline: -0.4rem; }
