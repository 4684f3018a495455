.verdict-card { display: grid; gap: 0.6rem; padding: 0.7rem 0.9rem; border: 2px solid var(--glass-edge); border-radius: 0.9rem; background: var(--glass); }
.verdict-card.fair { border-color: #4db560; }
p { margin: 0; font-size: 1rem; line-height: 1.35; }

.sharing { display: flex; gap: 0.4rem; }
.sharing button { flex: none; }
.sharing input { flex: 1; width: 0; min-width: 0; }

/* Copy link is the one glass button that doesn't light up. */
.sharing button.glass:hover { background: var(--glass); }
