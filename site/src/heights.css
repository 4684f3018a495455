h3 { display: flex; justify-content: space-between; align-items: baseline; margin: 0 0 0.5rem; font-size: 1.1rem; }
h3 small { color: var(--mist); font: 0.8rem var(--font-sans); }

.heights :global(.ranking) { display: grid; gap: 0.3rem; }

.heights :global(.ranking > li) {
  margin: 0;
  padding: 0.1rem 0.35rem;
  border: 0;
  border-radius: 0.75rem;
  background: #17505c;
}

/* It leaves room for the handle and the arrow, so that nothing shifts as they go. */
.fixed { margin: 0; padding: 0; list-style: none; }
.heights .fixed > li { padding-inline: 2.6rem 2.95rem; }

.rank { display: flex; flex: 1; align-items: center; gap: 0.6rem; }
.rank > svg { flex: none; width: 3.1rem; height: 2.65rem; }
.about { display: flex; flex: 1; flex-wrap: wrap; align-items: center; gap: 0 0.5rem; }
strong { min-width: 3.2rem; color: var(--pale); font-size: 1rem; }

.fact { display: inline-flex; align-items: center; gap: 0.2rem; color: var(--mist); }
.fact.broken { padding: 0 0.45rem; border-radius: 1rem; background: var(--sand); color: var(--ink); }
