.board { display: block; width: 100%; height: auto; user-select: none; }

.rim { fill: none; stroke: var(--shade); stroke-width: 10; }
.band { fill: none; stroke: var(--shell); stroke-width: 6; }
.dimple { fill: #a8956640; stroke: #fffbe8; stroke-width: 2; }
.toe { fill: #4d4132; }
