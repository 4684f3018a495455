h2 { margin: 0; color: var(--sand); font-size: 1.7rem; line-height: 1.15; }

.palette { display: grid; grid-template-columns: repeat(8, minmax(0, 1fr)); gap: 0.15rem; }
.palette svg { width: 100%; height: auto; }

.palette button {
  display: grid;
  justify-content: stretch;
  gap: 0.15rem;
  padding: 0.4rem 0.1rem;
  border-radius: 0.6rem;
  background: var(--glass);
  font-size: 0.75rem;
  text-align: center;
}

.palette button:hover { background: var(--glass-lit); }
.palette button[aria-pressed="true"] { background: var(--sand); color: var(--ink); }

.spread { justify-content: space-between; }
.size span { min-width: 3.4rem; text-align: center; }
