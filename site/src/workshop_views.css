aside { display: grid; align-content: start; gap: 0.8rem; padding-bottom: 1rem; }
h2 { margin: 0; color: var(--sand); font-size: 1.7rem; line-height: 1.15; }

.palette { display: grid; grid-template-columns: repeat(8, minmax(0, 1fr)); gap: 0.15rem; }
.palette svg { width: 100%; height: auto; }

.palette button {
  display: grid;
  justify-content: stretch;
  gap: 0.15rem;
  padding: 0.4rem 0.1rem;
  border-radius: 0.6rem;
  background: var(--glass);
  font-size: 0.75rem;
  text-align: center;
}

.palette button:hover { background: var(--glass-lit); }
.palette button[aria-pressed="true"] { background: var(--sand); color: var(--ink); }

.spread { justify-content: space-between; }
.size span { min-width: 3.4rem; text-align: center; }

/* On a phone, the heading, what's needed to draw, and the verdict come right under the draft. */
@media (max-width: 50rem), (max-width: 64rem) and (orientation: portrait) {
  h2, .palette, aside > :global(.tools) { order: -2; }
  aside > :global(.title-box), aside > :global(.verdict-card) { order: -1; }

  /* As in play, the tools stay under a finger. What's above them keeps its height, and there's
     always a window's height below them. */
  .message { align-content: safe center; height: 5rem; overflow-y: auto; }
  aside { min-height: calc(11rem + 100lvh); }
}
