.suggestion {
  stroke: var(--shade);
  stroke-width: 4;
  stroke-linecap: round;
  stroke-dasharray: 0.1 10;
  opacity: 0.55;
}

.hinted { stroke: #00c9b7; stroke-width: 50; stroke-linecap: round; opacity: 0.4; }
