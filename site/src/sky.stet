// The canvas that the flight is shown on, and the loop that keeps it moving.
import browser
import ./controls
import ./effects
import ./game
import ./paint/camera { Camera }
import ./paint/light { light_of }
import ./paint/pen { fresh_pen, size_of }
import ./paint/scene { paint_scene }

// A hidden tab gets no frames, so a longer gap than this many seconds counts as this many.
const longest_frame = 0.1

fn animate(canvas: HTMLCanvasElement) {
  is_calm = Window.matches_media("(prefers-reduced-motion: reduce)")
  var last_frame = await Window.next_frame()
  loop {
    now = await Window.next_frame()
    game.advance(((now - last_frame) / 1000.0).clamp(0.0, longest_frame))
    last_frame = now

    pen = fresh_pen(canvas) else return
    camera = Camera { focus: game.flight.place(), screen: size_of(canvas) }
    clock = if is_calm { none } else { some(now / 1000.0) }
    forecast = if game.phase is :flying | :paused { some(game.forecast) } else { none }
    paint_scene(pen, camera, game.flight, forecast, light_of(game.level), effects.sparks, clock)
  }
}

pub view Sky() {
  <canvas
    class="sky"
    role="img"
    aria-label="The carpet over the city"
    on.pointerdown={controls.grab(event, game.flight)}
    on.pointermove={controls.drag(event, game.flight)}
    on.pointerup={controls.drop(event, game.flight)}
    on.pointercancel={controls.drop(event, game.flight)}
    on.mount={await animate(element)}
  ></canvas>
}
