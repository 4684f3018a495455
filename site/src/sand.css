.ripple { fill: none; stroke: white; stroke-width: 9; opacity: 0.14; }
.rule { fill: none; stroke: #6b6440; opacity: 0.13; }
circle { fill: #6b6440; opacity: 0.4; }
text { fill: #3c5f58; font-size: 13px; font-weight: 600; text-anchor: middle; }

/* In a small picture, the names keep to a share of its width, which is over 10 pixels on a phone. */
@container (max-width: 38rem) {
  text { font-size: calc(var(--picture-width) * 0.029); }
}
