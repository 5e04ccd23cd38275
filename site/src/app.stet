import ./controls
import ./game
import ./instruments { Instruments }
import ./landing { Landing }
import ./sky { Sky }

view Page() {
  <main class="dark" on.keydown={controls.press(event)} on.keyup={controls.release(event)}>
    <Sky/>
    if game.flight.ending is none { <Instruments/> } else { <Landing/> }
  </main>
}
