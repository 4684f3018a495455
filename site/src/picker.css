.picker { width: min(54rem, 100vw - 1rem); max-width: none; }

.tiles { display: grid; grid-template-columns: repeat(6, 1fr); gap: 0.5rem; }
.tiles.wild { grid-template-columns: repeat(4, 1fr); margin-top: 0.75rem; }
.tiles.own { grid-template-columns: 1fr; margin-top: 0.75rem; }
.tiles.unfinished { grid-template-columns: repeat(3, 1fr); margin-top: 0.75rem; }

.tile {
  position: relative;
  display: grid;
  align-content: start;
  justify-content: stretch;
  gap: 0.35rem;
  padding: 0.5rem;
  border-radius: 0.9rem;
  background: var(--glass);
  line-height: 1.25;
  text-align: center;
}

.wild .tile, .own .tile { padding-block: 1rem; }
.tile:hover { background: var(--glass-lit); }
.tile[aria-current] { box-shadow: inset 0 0 0 2px var(--sand); }
.tile small { color: var(--mist); }

.tile > svg { width: 100%; height: auto; border-radius: 0.5rem; background: #e6e0bb; fill: #4d4132; }
.dot { fill: var(--shell); stroke: var(--shade); stroke-width: 0.12; }

.solved {
  position: absolute;
  inset: 0.2rem 0.2rem auto auto;
  padding: 0.15rem 0.5rem;
  border-radius: 1rem;
  background: #17753a;
  color: white;
  font-size: 0.75rem;
}

@media (max-width: 50rem) {
  .tiles { grid-template-columns: repeat(3, 1fr); }
  .tiles.wild, .tiles.unfinished { grid-template-columns: repeat(2, 1fr); }
}
