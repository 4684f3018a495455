.piece { cursor: pointer; outline: none; -webkit-tap-highlight-color: transparent; }
.target { fill: transparent; }

.halo { fill: white; fill-opacity: 0; pointer-events: none; transition: fill-opacity 0.15s; }
.piece[aria-pressed="true"] .halo { fill-opacity: 0.3; stroke: var(--shade, var(--ink)); stroke-width: 2; }
.piece:focus-visible .halo { stroke: var(--ink); stroke-width: 3; stroke-dasharray: 7 5; }

@media (hover: hover) {
  .piece:hover .halo { fill-opacity: 0.3; }
}

.dimple { fill: #a8956650; stroke: #fffbe8; stroke-width: 2; }
.print { fill: #4d4132; }
.distance circle { fill: var(--shade); }
.distance text { fill: white; font-size: 20px; font-weight: 800; text-anchor: middle; }

.ring { pointer-events: none; }

.ring-badge circle { fill: white; stroke: var(--shade); stroke-width: 1.5; }
.ring-badge path { fill: none; stroke: var(--shade); stroke-width: 2.2; stroke-linecap: round; stroke-linejoin: round; }
.upside_down .ring-badge circle { fill: var(--ink); stroke: white; }
.upside_down .ring-badge path { stroke: white; }
