aside { display: grid; align-content: start; gap: 1.1rem; padding-bottom: 1rem; }

.tallies { display: grid; grid-template-columns: 1fr 1fr; gap: 1.25rem; }
.tally { display: grid; grid-template-columns: 1fr auto; gap: 0.25rem; }
.tally span { color: var(--mist); }
.tally progress { grid-column: span 2; width: 100%; background: var(--glass); }
