// The job's luggage, and the tools for the case that's selected.
import icons { Icon }
import ./case_art
import ./commands { Button }
import ./hand
import ./loading
import ./luggage { Case, Piece }
import ./rolling
import ./selection
import ./tools
import ./words

// A phone has room for this many tiles at their full size.
const roomy_shelf = 10

pub view Tray() {
  live named = if hand.is_holding { selection.anywhere } else { selection.on_cart?.case.piece }

  <section class="tray dark" aria-label="Luggage" inert={rolling.is_out}>
    <div class="tools">
      <p class="tag">
        if @named is some(piece) {
          <strong>"{piece.title}, {piece.kg} kg"</strong>
          <span>{piece.contents}</span>
        } else {
          <strong>"Drag a case onto the cart"</strong>
          <span>"Pick one that's aboard to turn or move it."</span>
        }
      </p>
      <div class="buttons">
        <Button command={:turn} has_text/>
        <Button command={:flip} has_text/>
        <Button command={:left}/>
        <Button command={:right}/>
        <Button command={:up}/>
        <Button command={:down}/>
        <Button command={:unload} has_text/>
        <Button command={:pull_out} has_text/>
      </div>
    </div>
    <div class="shelf" class.crowded={loading.job.luggage.size > roomy_shelf}>
      for piece in loading.job.luggage {
        if loading.so_far.is_to_go(piece) { <Tile piece={piece}/> } else { <Gone piece={piece}/> }
      }
    </div>
  </section>
}

view Tile(piece: Piece) {
  live is_aboard = loading.stacked.has(piece)
  live case = loading.stacked.find(piece)?.case else Case(piece)

  <button
    class="plain tile"
    class.loaded={@is_aboard}
    aria-label="{if @is_aboard { "Select" } else { "Load" }} {piece.title}"
    aria-pressed={selection.on_cart?.case.piece == piece}
    on.pointerdown={hand.press_tile(event, @case)}
    on.touchend={hand.forgo_click(event)}
    on.click={hand.click_tile(event, piece)}
  >
    <Portrait piece={piece}/>
    if @is_aboard { <Icon name={icons.check}/> }
  </button>
}

// A case that went on a settled trip.
view Gone(piece: Piece) {
  live fate = loading.so_far.whereabouts(piece)

  <div class="tile gone" class.lost={@fate == :spilled}>
    <Portrait piece={piece}/>
    <strong>{words.capitalized(@fate.name)}</strong>
  </div>
}

view Portrait(piece: Piece) {
  // Large cases are shrunk to fit, but small ones aren't blown up to match them.
  live (width, height) = (F64(max(piece.width, 70)) + 6.0, F64(max(piece.height, 46)))

  <svg viewBox="{-@width / 2.0} {-@height / 2.0} {@width} {@height}" aria-hidden="true">
    <case_art.Marked case={Case(piece)}/>
  </svg>
  <span>{piece.title}</span>
}
