// What the player can do with a button or a key. Both come from this one table.
import icons { Icon }
import widgets/shortcuts
import ./hand
import ./hinting
import ./loading
import ./rolling
import ./selection
import ./steps
import ./tools

pub table Command | label: Str       | keys: shortcuts.Keys {
  turn            | "Turn"           | "r"
  flip            | "Flip"           | "f"
  left            | "Move left"      | "left"
  right           | "Move right"     | "right"
  up              | "Move up"        | "up"
  down            | "Move down"      | "down"
  unload          | "Take off"       | "backspace"
  pull_out        | "Pull out"       | "p"
  cancel          | "Let go"         | "escape"
  undo            | "Undo"           | "mod+z"
  redo            | "Redo"           | "mod+shift+z"
  clear           | "Clear the cart" | ""
  start_over      | "Start over"     | ""
  hint            | "Hint"           | "h"
  roll            | "Roll the cart"  | "g"
}

fn is_available(command: Command) -> Bool {
  if rolling.is_out { return command == :cancel }
  if hand.is_holding { return command is :turn | :flip | :cancel }
  match command {
    :cancel => selection.on_cart is not none or loading.trial_slope != 0
    :undo => steps.can_undo
    :redo => steps.can_redo
    :start_over => not loading.so_far.settled.is_empty()
    :hint => hinting.is_offered
    :clear | :roll => not loading.stacked.cases.is_empty()
    else => selection.on_cart is not none
  }
}

fn run(command: Command) {
  match command {
    :turn => if hand.is_holding { hand.turn() } else { tools.turn() }
    :flip => if hand.is_holding { hand.flip() } else { tools.flip() }
    :left => tools.nudge(:left)
    :right => tools.nudge(:right)
    :up => tools.nudge(:up)
    :down => tools.nudge(:down)
    :unload => tools.unload()
    :pull_out => tools.pull_out()
    :cancel if rolling.is_out => rolling.end_ride()
    :cancel if hand.is_holding => hand.cancel()
    :cancel => tools.relax()
    :undo => steps.undo()
    :redo => steps.redo()
    :clear => tools.clear()
    :start_over => steps.start_over()
    :hint => hinting.take_next()
    :roll => rolling.start()
  }
}

pub fn shortcut(command: Command) -> shortcuts.Command<Command> {
  shortcuts.Command { id: command, label: command.label, keys: command.keys }
}

var listener = shortcuts.Listener()

pub fn press(event: KeyEvent) {
  available = Command.all.filter(command => is_available(command)).map(command => shortcut(command))
  if @listener.press(event, available) is some(command) { run(command) }
}

pub view Button(command: Command, has_text: Bool = false, ...button) {
  live icon = match command {
    :turn => icons.rotate_cw
    :flip => icons.arrow_left_right
    :left => icons.chevron_left
    :right => icons.chevron_right
    :up => icons.chevron_up
    :down => icons.chevron_down
    :unload => icons.package_minus
    :pull_out => icons.arrow_right_from_line
    :cancel => icons.x
    :undo => icons.undo_2
    :redo => icons.redo_2
    :clear => icons.eraser
    :start_over => icons.skip_back
    :hint => icons.lightbulb
    :roll => icons.concierge_bell
  }

  <button
    class.icon={not has_text}
    aria-label={command.label}
    data-tip={if has_text { none } else { command.label }}
    disabled={not is_available(command)}
    on.click={run(command)}
    ...
  >
    <Icon name={@icon}/>
    if has_text { {command.label} }
  </button>
}
