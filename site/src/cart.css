.brass { fill: var(--brass); }
.tube { fill: none; stroke: #c99f47; stroke-width: 3.2; stroke-linecap: round; }
.tube.thin { stroke-width: 1.6; }
.deck { fill: #d8434a; }
.tire { fill: #e9dcc0; stroke: #191214; stroke-width: 2.4; }
.spokes { stroke: #8a6a2a; stroke-width: 1; }

.jacket { fill: #d23b40; }

.sleeve {
  fill: none;
  stroke: #a82830;
  stroke-width: 9;
  stroke-linecap: round;
  stroke-linejoin: round;
}

.trousers { fill: #2f3560; stroke: #171a33; stroke-width: 0.6; }
.piping { stroke: var(--brass); stroke-width: 1; }
.glove { fill: #fff; }
.skin { fill: #d9a074; }
.ink { fill: #1d1315; }
.smile { fill: none; stroke: #1d1315; stroke-width: 0.9; stroke-linecap: round; }
.hat { transition: translate 0.2s ease-out; }
.hat.popped { translate: -3px -11px; }
