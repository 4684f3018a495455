hgroup > * { margin: 0; }
hgroup h2 { margin-bottom: 0.2rem; color: var(--sand); font-size: 1.7rem; line-height: 1.15; }
hgroup p { color: var(--mist); }
.caption { font-size: 0.75rem; letter-spacing: 0.1em; text-transform: uppercase; }

.tallies { display: grid; grid-template-columns: 1fr 1fr; gap: 1.25rem; }
.tally { display: grid; grid-template-columns: 1fr auto; gap: 0.25rem; }
.tally span { color: var(--mist); }
.tally progress { grid-column: span 2; width: 100%; background: var(--glass); }

.hint { width: 5.25rem; padding-inline: 0; } /* It's as wide for "Do it" as for "Hint". */
