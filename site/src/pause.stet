// The pause, which lists the keys that aren't for steering.
import widgets/shortcuts
import ./dialogs { Dialog }
import ./game
import ./keys
import ./rules/level { advice }
import ./taps { Button }

// A key that's let go elsewhere is never reported, so leaving pauses the flight. A page that's kept
// for Back or Forward gets no blur.
task pause_when_away {
  loop {
    await Window.wait_for(["blur", "pagehide", "visibilitychange"])
    game.pause()
  }
}

pub view Pause() {
  <Dialog class="pause" aria-labelledby="paused" on.close={game.resume()}>
    <h2 id="paused">"Paused"</h2>
    <p>{advice(game.level)}</p>
    <p>
      "Move the rider with the arrow keys, W A S D, the mouse or a finger. "
      "He sinks when the lift is under 100%."
    </p>
    <shortcuts.Sheet class="keys" commands={keys.commands}/>
    <div class="row">
      <Button class="primary" autofocus on.press={game.resume()}>"Resume"</Button>
      <Button on.press={game.take_off(game.level)}>"Start over"</Button>
      <Button on.press={game.go_to_title()}>"All flights"</Button>
    </div>
  </Dialog>
}
