// A browser makes no click for a tap while another finger is down, and one is usually steering. So
// the buttons of a flight, its pause and its landing look for taps themselves.

// A finger that only comes down near the button is left to the browser, which forgives a near miss.
type Finger = absent | pressing | slid_off | tapped

pub view Button(on.press, children: view(), ...button) {
  var finger = Finger.absent

  fn lift(lifted: PointerEvent) {
    if @finger == :pressing {
      @finger = if is_touching(lifted) { :tapped } else { :slid_off }
    }
  }

  <button
    ...
    on.click={on.press()}
    on.pointerdown={@finger = if is_touching(event) { :pressing } else { :absent }}
    on.pointerup={lift(event)}
    on.pointercancel={@finger = :absent}
    // Only here can the browser's own click be stopped, so the button mustn't go any sooner.
    on.touchend={
      if @finger != :absent { event.prevent_default() }
      if replace(edit @finger, :absent) == :tapped { on.press() }
    }
  >
    children()
  </button>
}

fn is_touching(pointer: PointerEvent) -> Bool {
  pointer.touch and 0.0 <= pointer.x <= pointer.width and 0.0 <= pointer.y <= pointer.height
}
