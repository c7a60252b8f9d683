// Pictures of the luggage. Each is drawn upright about its own middle, and then turned to its pose.
import ./luggage { Case, Piece }

type Style = trunk | suitcase | hatbox | crate | hamper | safe | clock | cage

table style_of(piece: Piece) -> Style {
  :steamer_trunk or :wardrobe or :sea_chest or :cabin_trunk => :trunk
  :tan_suitcase or :red_suitcase or :valise or :trombone => :suitcase
  :rose_hatbox or :mint_hatbox or :top_hat_box or :black_hatbox => :hatbox
  :champagne => :crate
  :hamper    => :hamper
  :strongbox => :safe
  :clock     => :clock
  :parrot    => :cage
}

// A case as it lies, with its middle at the origin, and the mark that shows where its weight sits.
pub view Marked(case: Case) {
  live x = F64(case.across) - F64(case.width) / 2.0
  live y = F64(case.height) / 2.0 - F64(case.up)

  // The label keeps to whichever edge is further from the mark.
  live label_y = if @y < 0.0 { F64(case.height) / 2.0 - 2.4 } else { 6.6 - F64(case.height) / 2.0 }

  <Picture case={case}/>
  <text class="kilograms" y={@label_y}>"{case.kg} kg"</text>
  <WeightMark x={@x} y={@y} radius={2.4 + 0.7 * F64(case.kg).sqrt()}/>
}

// The engineer's sign for a center of weight.
pub view WeightMark(x: F64, y: F64, radius: F64) {
  <g class="weight-mark" transform="translate({x} {y}) scale({radius})">
    <circle r="1"/>
    <path d="M 0 -1 A 1 1 0 0 1 1 0 H -1 A 1 1 0 0 0 0 1 Z"/>
  </g>
}

pub view Picture(case: Case) {
  live (w, h) = (F64(case.piece.width), F64(case.piece.height))
  live mirror = if case.is_flipped { -1 } else { 1 }

  <g
    class="picture {case.piece.name}"
    transform="rotate({90 * Int(case.turns)}) scale({@mirror} 1) translate({-@w / 2.0} {-@h / 2.0})"
  >
    <rect class="body" width={@w} height={@h} rx="2"/>
    match style_of(case.piece) {
      :trunk => <Trunk w={@w} h={@h}/>
      :suitcase => <Suitcase w={@w} h={@h}/>
      :hatbox => <Hatbox w={@w} h={@h}/>
      :crate => <Crate w={@w} h={@h}/>
      :hamper => <Hamper w={@w}/>
      :safe => <Safe w={@w} h={@h}/>
      :clock => <Clock/>
      :cage => <Cage/>
    }
    <rect class="edge" x="0.4" y="0.4" width={@w - 0.8} height={@h - 0.8} rx="1.8"/>
  </g>
}

view Trunk(w: F64, h: F64) {
  <rect class="shine" width={w} height={h * 0.28} rx="2"/>
  for i, x in [w * 0.18, w * 0.82 - 5.0] key i { <rect class="trim" x={x} width="5" height={h}/> }
  <path class="seam" d="M 0 {h * 0.28} H {w}"/>
  <rect class="brass" x={w / 2.0 - 3.5} y={h * 0.28 - 2.5} width="7" height="7" rx="1.5"/>
  <Corners w={w} h={h} size={8.0}/>
}

view Corners(w: F64, h: F64, size: F64) {
  <path
    class="brass"
    d="M 0 0 h {size} q 0 {size} {-size} {size} Z M {w} 0 v {size} q {-size} 0 {-size} {-size} Z"
  />
  <path
    class="brass"
    d="M 0 {h} v {-size} q {size} 0 {size} {size} Z M {w} {h} h {-size} q 0 {-size} {size} {-size} Z"
  />
}

view Suitcase(w: F64, h: F64) {
  <rect class="stitching" x="2.5" y="2.5" width={w - 5.0} height={h - 5.0} rx="2"/>
  for i, x in [w * 0.2, w * 0.8 - 4.0] key i {
    <rect class="trim" x={x} width="4" height={h}/>
    <rect class="brass" x={x - 0.7} y="4" width="5.4" height="3.5" rx="0.8"/>
  }
  <rect
    class="sticker"
    x={w * 0.53}
    y={h * 0.42}
    width="10"
    height="7"
    rx="1"
    transform="rotate(-12 {w * 0.6} {h * 0.5})"
  />
  <Corners w={w} h={h} size={4.5}/>
}

view Hatbox(w: F64, h: F64) {
  for stripe in 0..5 {
    <rect class="trim" x={w * (0.05 + 0.2 * F64(stripe))} y="6" width={w * 0.1} height={h - 6.0}/>
  }
  <rect class="shade" x={w * 0.8} width={w * 0.2} height={h} rx="2"/>
  <rect class="body" width={w} height="7" rx="2"/>
  <rect class="shine" width={w} height="7" rx="2"/>
  <path class="seam" d="M 0 7 H {w}"/>
  <path class="cord" d="M 2 7 Q {w / 2.0} {h * 0.75} {w - 2.0} 7"/>
}

view Crate(w: F64, h: F64) {
  for plank in 1..4 { <path class="seam" d="M 0 {h * F64(plank) / 4.0} H {w}"/> }
  for i, x in [0.0, w - 5.0] key i { <rect class="trim" x={x} width="5" height={h} rx="1"/> }
  <path class="stencil" d="M 13 8 h 3 v 6 q 3 2 3 6 v 9 h -9 v -9 q 0 -4 3 -6 Z"/>
}

view Hamper(w: F64) {
  for row in 0..6 {
    <path class="wicker" d="M {1 + row % 2 * 4} {9.5 + 3.6 * F64(row)} H {w - 1.0}"/>
  }
  <rect class="trim" width={w} height="7" rx="2"/>
  <path class="napkin" d="M {w - 22.0} 7 h 15 l -6 10 Z"/>
}

view Safe(w: F64, h: F64) {
  <rect class="trim" x="2.5" y="2.5" width={w - 5.0} height={h - 5.0} rx="1"/>
  <circle class="brass" cx="6.5" cy={h / 2.0} r="2.5"/>
  <Corners w={w} h={h} size={4.0}/>
}

view Clock() {
  <rect class="trim" width="30" height="5" rx="2"/>
  <rect class="trim" y="96" width="30" height="14" rx="2"/>
  <circle class="dial" cx="15" cy="18" r="10.5"/>
  <path class="seam" d="M 15 10 V 18 L 21 15"/>
  <rect class="stencil" x="7" y="37" width="16" height="54" rx="8"/>
  <path class="brass" d="M 14.4 38 h 1.2 v 40 h -1.2 Z"/>
  <circle class="brass" cx="15" cy="80" r="5"/>
}

view Cage() {
  <path class="tail" d="M 17 25 L 8 44 L 14 41 L 22 28 Z"/>
  <path class="feathers" d="M 16 30 Q 12 18 18 11 Q 22 6 26 10 Q 29 14 26 20 Q 25 30 16 30 Z"/>
  <path class="brass" d="M 26 11 Q 32 12 29.5 18 Q 28 15 26 16 Z"/>
  <circle class="dial" cx="23.5" cy="11.5" r="1"/>
  for bar in 1..6 { <path class="cord" d="M {F64(bar) * 35.0 / 6.0} 2 V 46"/> }
  <path class="brass" d="M 0 0 h 35 v 4 h -35 Z M 0 43 h 35 v 7 h -35 Z M 4 31 h 27 v 1.5 h -27 Z"/>
}
