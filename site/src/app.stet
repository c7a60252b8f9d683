import widgets/toasts
import widgets/tooltips
import ./commands { Button }
import ./hand
import ./scene
import ./tray

view Page() {
  <div class="hotel" on.keydown={commands.press(event)}>
    <header class="dark">
      <h1>"The Runaway Luggage Cart"</h1>
    </header>
    <main>
      <div class="stage dark">
        <scene.Scene/>
        <div class="history">
          <Button command={:undo}/>
          <Button command={:redo}/>
          <Button command={:clear}/>
        </div>
      </div>
      <tray.Tray/>
    </main>
    <hand.InHand/>
    <toasts.ToastList/>
    <tooltips.Tooltips/>
  </div>
}
