import widgets/toasts
import widgets/tooltips
import ./commands
import ./hand
import ./panel
import ./stage
import ./tray

view Page() {
  <div class="hotel" on.keydown={commands.press(event)}>
    <header class="dark">
      <h1>"The Runaway Luggage Cart"</h1>
    </header>
    <main>
      <stage.Stage/>
      <tray.Tray/>
      <panel.Panel/>
    </main>
    <hand.InHand/>
    <toasts.ToastList/>
    <tooltips.Tooltips/>
  </div>
}
