import ./scene

view Page() {
  <div class="hotel">
    <header>
      <h1>"The Runaway Luggage Cart"</h1>
    </header>
    <main>
      <div class="stage"><scene.Scene/></div>
    </main>
  </div>
}
