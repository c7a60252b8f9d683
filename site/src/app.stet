import widgets/toasts
import widgets/tooltips
import ./commands { Button }
import ./forecast
import ./hand
import ./loading
import ./panel
import ./scene
import ./tray
import ./words

view Page() {
  <div class="hotel" on.keydown={commands.press(event)}>
    <header class="dark">
      <h1>"The Runaway Luggage Cart"</h1>
    </header>
    <main>
      <div class="stage dark">
        <scene.Scene/>
        <div class="history">
          <Button command={:undo}/>
          <Button command={:redo}/>
          <Button command={:clear}/>
        </div>
        <p class="caption" role="status">
          {words.verdict(hand.shown, forecast.of(hand.shown, loading.job))}
        </p>
      </div>
      <tray.Tray/>
      <panel.Panel/>
    </main>
    <hand.InHand/>
    <toasts.ToastList/>
    <tooltips.Tooltips/>
  </div>
}
