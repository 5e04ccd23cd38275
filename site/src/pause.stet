// The flight can be paused, and the keys that aren't for steering are listed here.
import widgets/dialog
import widgets/shortcuts { Command }
import ./controls
import ./game
import ./rules/level { advice }
import ./sound
import ./taps { Button }

type Shortcut = level_out | snip | mute | pause

const commands: List<Command<Shortcut>> = [
  Command { id: Shortcut.level_out, label: "Level out", keys: "space" },
  Command { id: Shortcut.snip, label: "Snip a spire's thread", keys: "x" },
  Command { id: Shortcut.mute, label: "Sound on or off", keys: "m" },
  Command { id: Shortcut.pause, label: "Pause", keys: "escape" },
]

// Shift makes no difference to Space or X, which isn't worth a line in the list.
const shifted: List<Command<Shortcut>> = [
  Command { id: Shortcut.level_out, label: "Level out", keys: "shift+space" },
  Command { id: Shortcut.snip, label: "Snip a spire's thread", keys: "shift+x" },
]

var listener = shortcuts.Listener()

pub fn press_in_flight(key: KeyEvent) { run_shortcut(key, commands + shifted) }

// The dialog's buttons need Space, and it closes itself on Escape.
fn press_while_paused(key: KeyEvent) {
  controls.notice(key)
  run_shortcut(key, commands.filter(command => command.id == :mute))
}

fn run_shortcut(key: KeyEvent, offered: [Command<Shortcut>]) {
  shortcut = @listener.press(key, offered) else return
  if key.repeat { return }
  match shortcut {
    :level_out => controls.level_out()
    :snip => game.snip()
    :mute => sound.toggle()
    :pause => game.pause()
  }
}

// A key that's let go elsewhere is never reported, so leaving pauses the flight. A page that's kept
// for Back or Forward gets no blur.
task pause_when_away {
  loop {
    await Window.wait_for(["blur", "pagehide", "visibilitychange"])
    game.pause()
  }
}

pub view Pause() {
  <dialog.Dialog
    class="pause"
    aria-labelledby="paused"
    on.close={game.resume()}
    on.keydown={press_while_paused(event)}
  >
    <h2 id="paused">"Paused"</h2>
    <p>{advice(game.level)}</p>
    <p>
      "Move the rider with the arrow keys, W A S D, the mouse or a finger. "
      "He sinks when the lift is under 100%."
    </p>
    <shortcuts.Sheet class="keys" commands={commands}/>
    <div class="row">
      <Button class="primary" autofocus on.press={game.resume()}>"Resume"</Button>
      <Button on.press={game.take_off(game.level)}>"Start over"</Button>
      <Button on.press={game.go_to_title()}>"All flights"</Button>
    </div>
  </dialog.Dialog>
}
