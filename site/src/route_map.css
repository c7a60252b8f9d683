.route-map { width: 100%; max-height: 6rem; }
.ground { fill: currentColor; opacity: 0.08; }
.floor, .too-steep { fill: none; stroke-width: 2.5; stroke-linecap: round; stroke-linejoin: round; }
.floor { stroke: light-dark(#1f5a5e, #7cc0c0); }
.too-steep { stroke: #e0483a; stroke-width: 4.5; }
.you { fill: var(--brass); stroke: var(--night); stroke-width: 1.2; }
text { fill: currentColor; font-size: 11px; font-weight: 600; text-anchor: middle; }
