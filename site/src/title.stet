// The first screen. It explains the game, while a carpet flies out and back behind it.
import icons { Icon }
import ./flights { Flights }
import ./game

pub view Title() {
  <div class="title">
    <section class="panel">
      <p class="eyebrow">"A flight in 513 stitches"</p>
      <h1>"The Carpet Is " <em>"Unraveling"</em></h1>
      <p class="lede">
        "A thread has caught on the palace gate, and every yard you fly pulls out another stitch."
      </p>
      <button class="primary" autofocus on.click={game.take_off(game.gallery.suggestion())}>
        "Take off"
      </button>
      <ul>
        <li>
          <Icon name={icons.move}/>
          <p>
            <strong>"Shift your seat to steer. "</strong>
            "Use the arrow keys, click, or drag. The carpet slides toward your side of the white "
            "ring, and Space levels it out."
          </p>
        </li>
        <li>
          <Icon name={icons.scissors}/>
          <p>
            <strong>"Mind the spires. "</strong>
            "Each one that you brush starts another run. Only what's still joined to your seat "
            "holds you up, and gold lifts most."
          </p>
        </li>
        <li>
          <Icon name={icons.undo_2}/>
          <p>
            <strong>"Fly back along the thread "</strong>
            "to weave it in again, stitch for stitch."
          </p>
        </li>
      </ul>
    </section>
    <Flights/>
  </div>
}
