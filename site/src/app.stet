// The page: the sky, and whatever the phase of the game puts over it.
import ./controls
import ./game
import ./instruments { AdviceAndButtons, Instruments }
import ./landing { Landing }
import ./pause { Pause }
import ./sky { Sky }
import ./title { Title }
import ./zoom

fn press(key: KeyEvent) {
  controls.notice(key)

  // Outside a flight, the keys are left to the buttons.
  if game.phase != :flying { return }
  pause.press_in_flight(key)
  controls.press(key)
}

view Page() {
  <main
    class="dark"
    style.translate="{zoom.to_undo.left}px {zoom.to_undo.top}px"
    style.scale={1.0 / zoom.to_undo.scale}
    on.mount={zoom.follow()}
    on.keydown={press(event)}
    on.keyup={controls.release(event)}
  >
    <Sky/>
    if game.phase is :flying | :paused { <Instruments/> }
    match game.phase {
      :title => <Title/>
      :flying => <AdviceAndButtons/>
      :paused => <Pause/>
      :landed => <Landing/>
    }
  </main>
}
