.help { width: min(36rem, 100vw - 1rem); max-width: none; font-size: 0.95rem; }
li + li { margin-top: 0.5rem; }
strong { color: var(--sand); }
h3 { margin: 1.25rem 0 0; color: var(--sand); font-size: 1.2rem; }
