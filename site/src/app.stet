import ./controls
import ./instruments { Instruments }
import ./sky { Sky }

view Page() {
  <main class="dark" on.keydown={controls.press(event)} on.keyup={controls.release(event)}>
    <Sky/>
    <Instruments/>
  </main>
}
