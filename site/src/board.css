.board { display: block; width: 100%; height: auto; user-select: none; touch-action: manipulation; }

.suggestion {
  stroke: var(--shade);
  stroke-width: 4;
  stroke-linecap: round;
  stroke-dasharray: 0.1 10;
  opacity: 0.55;
}

.hinted { stroke: #00c9b7; stroke-width: 50; stroke-linecap: round; opacity: 0.4; }
.shadow { stroke: #1d4a4526; stroke-width: 11; stroke-linecap: round; translate: 4px 7px; }
.innocent > :global(*) { --shell: var(--pale); --shade: #a9b09a; }

@media (prefers-reduced-motion: no-preference) {
  .leg { animation: stretch 0.25s cubic-bezier(0.3, 1.25, 0.6, 1); }
}

@keyframes stretch {
  from { scale: 0.3; }
}
