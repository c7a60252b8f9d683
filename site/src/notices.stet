// A notice that stays up only for as long as it's true. One that just reports what happened is a
// plain `toasts.show`.
import widgets/toasts

data Said<T> { text: Text, about: T }

// `now` is the part of the page's state that the notice is about. Once that changes, the notice
// goes for good. A `duration` of 0s never runs out.
pub helper lasting<T: Owned + Copy + Equal>(
  now: T,
  button: Str = "OK",
  duration: Duration = 10s,
  on.press,
) {
  var said: Said<T>? = none

  // Saying again what's already up changes nothing, and saying something else replaces it.
  pub fn say(text: Str, about: T) { @said = Said { text, about } }

  pub fn withdraw() { @said = none }

  // A toast with a button goes when the task that showed it is stopped, and no other kind does.
  task show {
    restart on @said, now

    it = copy (@said else return)
    if it.about == now and await toasts.show_with_button(it.text, button, duration: duration) {
      on.press()
    }

    @said = none
  }
}
