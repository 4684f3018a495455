.shadow { stroke: #1d4a4526; stroke-width: 11; stroke-linecap: round; translate: 4px 7px; }
.innocent > :global(*) { --shell: var(--pale); --shade: #a9b09a; }

.sock { fill: var(--shell); stroke: var(--shade); stroke-width: 2.5; }

.rim { fill: none; stroke: var(--shade); stroke-width: 10; }
.band { fill: none; stroke: var(--shell); stroke-width: 6; }
.rim.thin { stroke-width: 6; }
.band.thin { stroke-width: 3; }

@media (prefers-reduced-motion: no-preference) {
  .leg { animation: stretch 0.25s cubic-bezier(0.3, 1.25, 0.6, 1); }
}

@keyframes stretch {
  from { scale: 0.3; }
}
