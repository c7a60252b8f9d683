.steamer_trunk { --body: #35508f; --trim: #8a5a33; }
.wardrobe { --body: #7d3560; --trim: #43192f; }
.sea_chest { --body: #8a5630; --trim: #3c3a3d; }
.cabin_trunk { --body: #6d8144; --trim: #caa468; }
.tan_suitcase { --body: #d59a55; --trim: #8b5426; }
.red_suitcase { --body: #c9483b; --trim: #7c241f; }
.valise { --body: #6fa3c4; --trim: #35566f; }
.trombone { --body: #4b4254; --trim: #292330; }
.rose_hatbox { --body: #ee94a8; --trim: #fde9e6; }
.mint_hatbox { --body: #86d0b4; --trim: #f1faee; }
.top_hat_box { --body: #a892d3; --trim: #e8e0f7; }
.black_hatbox { --body: #2c2a31; --trim: #67626e; }
.champagne { --body: #e0bc80; --trim: #b98d50; }
.hamper { --body: #a87837; --trim: #d9ae62; }
.strongbox { --body: #5c6672; --trim: #7f8b98; }
.clock { --body: #96482a; --trim: #622a17; }
.parrot { --body: #f3e6c4; }

.body { fill: var(--body); }
.trim { fill: var(--trim); }
.brass { fill: var(--brass); }
.shine { fill: #fff2; }
.shade { fill: #0002; }
.stencil { fill: #24140a99; }
.sticker, .napkin { fill: #fbeed3; }
.dial { fill: #fff8e6; }
.feathers { fill: #df3d32; }
.tail { fill: #2f7fd0; }

.edge, .seam, .stitching, .cord, .wicker { fill: none; }
.edge { stroke: #1c1210; stroke-width: 0.8; }
.seam { stroke: #1c121099; stroke-width: 0.7; }
.stitching { stroke: #fff6; stroke-width: 0.5; stroke-dasharray: 1.5 1.2; }
.cord { stroke: #b98a2c; stroke-width: 0.9; }
.wicker { stroke: var(--trim); stroke-width: 2.6; stroke-dasharray: 6 2; }

.weight-mark circle { fill: var(--mark, #fff); stroke: #17110f; stroke-width: 0.2; }
.weight-mark path { fill: #17110f; }

.kilograms {
  fill: #fff;
  stroke: #17110f;
  stroke-width: 1.5;
  stroke-linejoin: round;
  paint-order: stroke;
  font-size: 6px;
  font-weight: 700;
  text-anchor: middle;
}
