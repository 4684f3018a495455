.halo { fill: white; fill-opacity: 0.3; stroke: var(--shade); stroke-width: 2; }
.opening { fill: var(--pale); fill-opacity: 0.6; stroke: var(--shade); stroke-width: 2; stroke-dasharray: 4 3; }

.unsettled { fill: var(--alarm); }
.doubt { fill: none; stroke: var(--alarm); stroke-width: 4.5; }
.unsettled text { fill: white; font-size: 20px; font-weight: 800; text-anchor: middle; }

.spot { fill: white; fill-opacity: 0; cursor: pointer; outline: none; -webkit-tap-highlight-color: transparent; }
.spot:focus-visible { stroke: var(--ink); stroke-width: 3; stroke-dasharray: 7 5; }

@media (hover: hover) {
  .spot:hover { fill-opacity: 0.3; }
}
