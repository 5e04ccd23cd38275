// Where each key goes. The page and its dialogs send every keydown to `press`.
import widgets/shortcuts { Command }
import ./controls
import ./game
import ./sound

pub type Shortcut = level_out | snip | mute | pause

// The keys that aren't for steering, as the pause lists them.
pub const commands: List<Command<Shortcut>> = [
  Command { id: Shortcut.level_out, label: "Level out", keys: "space" },
  Command { id: Shortcut.snip, label: "Snip a spire's thread", keys: "x" },
  Command { id: Shortcut.mute, label: "Sound on or off", keys: "m" },
  Command { id: Shortcut.pause, label: "Pause", keys: "escape" },
]

// Shift makes no difference to Space or X, which isn't worth a line in the list.
const shifted: List<Command<Shortcut>> = [
  Command { id: Shortcut.level_out, label: "Level out", keys: "shift+space" },
  Command { id: Shortcut.snip, label: "Snip a spire's thread", keys: "shift+x" },
]

var listener = shortcuts.Listener()

pub fn press(key: KeyEvent) {
  stop_escape_and_enter_repeating(key)
  controls.press(key, is_flying: game.phase == :flying)
  match game.phase {
    :flying => run_shortcut(key, commands + shifted)
    // The pause's buttons need Space, and it closes itself on Escape.
    :paused => run_shortcut(key, commands.filter(command => command.id == :mute))
    :title | :landed => return
  }
}

pub fn release(key: KeyEvent) { controls.release(key) }

// The browser would act on each repeat of these, and so undo what the press did.
fn stop_escape_and_enter_repeating(key: KeyEvent) {
  if key.repeat and key.key is "Escape" | "Enter" { key.prevent_default() }
}

fn run_shortcut(key: KeyEvent, offered: [Command<Shortcut>]) {
  shortcut = @listener.press(key, offered) else return
  if key.repeat { return }
  match shortcut {
    :level_out => controls.level_out()
    :snip => game.snip()
    :mute => sound.toggle()
    :pause => game.pause()
  }
}
