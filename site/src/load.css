.aboard { cursor: grab; }
.brackets, .brackets-edge { fill: none; stroke-linecap: round; stroke-linejoin: round; }
.brackets { stroke: #7df3ff; stroke-width: 1.5; }
.brackets-edge { stroke: #17110f; stroke-width: 3; }

.diagram, .plumb-line { pointer-events: none; }
.outline { fill: none; stroke: var(--warn); stroke-width: 1.6; }
.wedge { fill: #ffd23f66; stroke: var(--warn); stroke-width: 0.8; stroke-linejoin: round; }
.plumb { stroke: #fff; stroke-width: 1; }
.plumb-edge { stroke: #17110f; stroke-width: 2.2; }
.past .plumb { stroke: #ff5a4a; }
.corner { fill: var(--warn); stroke: #17110f; stroke-width: 0.8; }
.bob { fill: #fff; stroke: #17110f; stroke-width: 0.7; }
.past .bob { fill: #ff5a4a; }
.plumb-line { --mark: var(--warn); }
