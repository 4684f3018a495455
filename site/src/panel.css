aside { display: grid; align-content: start; gap: 1.1rem; padding-bottom: 1rem; }

hgroup > * { margin: 0; }
hgroup h2 { margin-bottom: 0.2rem; color: var(--sand); font-size: 1.7rem; line-height: 1.15; }
hgroup p { color: var(--mist); }
.caption { font-size: 0.75rem; letter-spacing: 0.1em; text-transform: uppercase; }

.tallies { display: grid; grid-template-columns: 1fr 1fr; gap: 1.25rem; }
.tally { display: grid; grid-template-columns: 1fr auto; gap: 0.25rem; }
.tally span { color: var(--mist); }
.tally progress { grid-column: span 2; width: 100%; background: var(--glass); }

.hint { width: 5.25rem; padding-inline: 0; } /* It's as wide for "Do it" as for "Hint". */

/* On a phone, what's needed in play comes right under the seabed. The tools have to stay under a
   finger, so whatever changes its height comes after them. */
@media (max-width: 50rem), (max-width: 64rem) and (orientation: portrait) {
  aside { display: contents; }
  aside > :global(.tools) { order: -2; }
  aside > :global([role="alert"]) { order: -1; }
}
