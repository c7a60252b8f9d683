.fans { fill: none; stroke: #ffffff0d; stroke-width: 1; }
.column { fill: #1f5a5e; }
.flutes { stroke: #17484c; stroke-width: 2; }
.lamp { fill: #ffe9b5; }
.wainscot { fill: #0e3034; }
.rail { fill: none; stroke: #b8923f; stroke-width: 1.4; }
.panels { fill: none; stroke: #123a3f; stroke-width: 34; stroke-dasharray: 46 10; }
.carpet { fill: #9c2530; }
.braid { fill: none; stroke: #d9a648; stroke-width: 1; stroke-dasharray: 7 4; }
.marble { fill: #23151a; }

.post { stroke: var(--brass); stroke-width: 2.4; stroke-linecap: round; }
.sign rect { fill: #f8edd4; stroke: var(--brass); stroke-width: 1.5; }
.sign text { fill: #2a1a17; text-anchor: middle; }
.sign .name { font: italic 7px var(--font-heading); }
.sign .slope { font-size: 14px; font-weight: 700; }
.wedge { fill: #9c2530; }

.doorway { fill: #c79c43; }
.car { fill: #6b3a22; }
.gate { fill: none; stroke: #3d2112; stroke-width: 1.4; }
.leaf { fill: #3f8f5f; stroke: #1f5c3d; stroke-width: 1; }
.pot { fill: #e9dcc0; }
