import ./case_art
import ./luggage { Case, Piece }

view Page() {
  <main class="flow">
    <h1>"The Runaway Luggage Cart"</h1>
    <div class="row">
      for piece in Piece.all {
        <svg viewBox="-60 -60 120 120" width="200" role="img" aria-label={piece.title}>
          <case_art.Marked case={Case(piece)}/>
        </svg>
      }
    </div>
  </main>
}
