.ripple { fill: none; stroke: white; stroke-width: 9; opacity: 0.14; }
.rule { fill: none; stroke: #6b6440; opacity: 0.13; }
circle { fill: #6b6440; opacity: 0.4; }
text { fill: #3c5f58; font-size: 13px; font-weight: 600; text-anchor: middle; }
