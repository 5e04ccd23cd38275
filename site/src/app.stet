// The page: the sky, and whatever the phase of the game puts over it.
import widgets/shortcuts
import ./controls
import ./game
import ./instruments { Instruments }
import ./landing { Landing }
import ./pause { Pause }
import ./sky { Sky }
import ./title { Title }

var listener = shortcuts.Listener()

fn press(key: KeyEvent) {
  controls.ignore_repeat(key)

  // Outside a flight, the keys are left to the buttons.
  if game.phase != :flying { return }
  if @listener.press(key, pause.commands) is some(shortcut) and not key.repeat {
    pause.run(shortcut)
  }

  controls.press(key)
}

view Page() {
  <main class="dark" on.keydown={press(event)} on.keyup={controls.release(event)}>
    <Sky/>
    match game.phase {
      :title => <Title/>
      :flying => <Instruments/>
      :paused => <Pause/>
      :landed => <Landing/>
    }
  </main>
}
