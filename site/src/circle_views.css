.arrows { fill: var(--alarm); pointer-events: none; }
.blame, .arrow { fill: none; stroke: var(--alarm); stroke-width: 4.5; }
.arrow { stroke-dasharray: 12 6; }

.report { --wine: #451426; padding: 0.7rem 0.9rem; border: 2px solid var(--alarm); border-radius: 0.9rem; background: var(--wine); }
.report h3 { margin: 0; font-size: 1rem; }
.circle { margin: 0.3rem 0 0; padding: 0; list-style: none; }
.circle li { display: flex; align-items: center; gap: 0.5rem; margin: 0; }
.moral { color: #ffc2d1; }

.circle svg { width: 1.1rem; height: 1.1rem; }
.strand { stroke: var(--shell); stroke-width: 4; stroke-linecap: round; }
.gap { stroke: var(--wine); stroke-width: 8; }

@media (prefers-reduced-motion: no-preference) {
  .arrow { animation: chase 0.8s linear 8; }
}

@keyframes chase {
  to { stroke-dashoffset: -18; }
}
