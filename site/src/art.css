.shell path,
.eye circle {
  fill: var(--shell);
  stroke: var(--shade);
  stroke-width: 2.5;
  stroke-linejoin: round;
}

.eye circle { fill: white; }
.eye .pupil { fill: var(--ink); stroke: none; }
.plate { fill: var(--pale); }
path.emblem { fill: var(--emblem, var(--shade)); stroke: none; }

.reach {
  fill: var(--ink);
  font-size: 22px;
  font-weight: 800;
  text-anchor: middle;
  transition: opacity 0.2s;
}

.reach.filled { opacity: 0.22; }

.outline, .flesh, .speckles { fill: none; stroke-linecap: round; }
.outline { stroke: var(--shade); }
.flesh { stroke: var(--shell); }
.speckles { stroke: var(--pale); stroke-dasharray: 9 11 0.1 11; }

@media (prefers-reduced-motion: no-preference) {
  .eye { transform-origin: 14px -42px; animation: blink 7s var(--beat) infinite; }
  .claw { transform-origin: 30px -8px; animation: wave 9s var(--beat) infinite; }
}

@keyframes blink {
  0%, 96%, 100% { scale: 1 1; }
  98% { scale: 1 0.1; }
}

@keyframes wave {
  0%, 88%, 94%, 100% { rotate: 0deg; }
  91%, 97% { rotate: -14deg; }
}
