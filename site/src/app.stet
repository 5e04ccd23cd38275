// The page: the sky, and whatever the phase of the game puts over it.
import ./game
import ./instruments { AdviceAndButtons, Instruments }
import ./keys
import ./landing { Landing }
import ./pause { Pause }
import ./sky { Sky }
import ./title { Title }
import ./zoom

view Page() {
  <main
    class="dark"
    style.translate="{zoom.to_undo.left}px {zoom.to_undo.top}px"
    style.scale={1.0 / zoom.to_undo.scale}
    on.mount={zoom.follow()}
    on.keydown={keys.press(event)}
    on.keyup={keys.release(event)}
  >
    <Sky/>
    if game.phase is :flying | :paused { <Instruments/> }
    match game.phase {
      :title => <Title/>
      :flying => <AdviceAndButtons/>
      :paused => <Pause/>
      :landed => <Landing/>
    }
  </main>
}
