// What's shown over the sky during a flight.
import browser
import icons { Icon }
import ./controls
import ./game
import ./paint/map { paint_map }
import ./paint/pen { fresh_pen, size_of }
import ./rules/balance { rider_weight }
import ./rules/forecast { Cut }
import ./rules/level { advice }
import ./rules/news { News, Reading }
import ./sound
import ./taps { Button }

// These show the forecast, so they stay up during a pause.
pub view Instruments() {
  <Gauges/>
  <canvas
    class="panel map"
    role="img"
    aria-label="Map of the course"
    on.mount={await follow_on_map(element)}
  ></canvas>
  <CutWarning/>
}

// A screen reader hears any change to this, so it has no count in it.
view CutWarning() {
  live words = warning_of(game.forecast.cut)

  <p class="cut-warning" role="alert">{@words}</p>
}

table warning_of(cut: Cut?) -> Str {
  none                                        => ""
  some(Cut { takes_stronger_part: true, .. }) => "A cut is coming. Move across, or fly back."
  some(_)                                     => "A cut is coming. You'll keep the stronger part."
}

pub view AdviceAndButtons() {
  <p class="hint" class.alarm={game.reading.is_sinking()} role="status">
    {what_to_say(game.reading, game.latest_news)}
  </p>
  <footer>
    <Button on.press={controls.level_out()}><Icon name={icons.crosshair}/>"Level out"</Button>
    <Button disabled={not game.flight.can_snip()} on.press={game.snip()}>
      <Icon name={icons.scissors}/>"Snip"
    </Button>
    <Button
      aria-label={if sound.is_muted { "Turn sound on" } else { "Turn sound off" }}
      on.press={sound.toggle()}
    >
      <Icon name={if sound.is_muted { icons.volume_x } else { icons.volume_2 }}/>
    </Button>
    <Button aria-label="Pause" on.press={game.pause()}><Icon name={icons.pause}/></Button>
  </footer>
}

fn follow_on_map(canvas: HTMLCanvasElement) {
  loop {
    _ = await Window.next_frame()
    pen = fresh_pen(canvas) else return
    paint_map(pen, size_of(canvas), game.flight, game.forecast.sinks_in)
  }
}

view Gauges() {
  tally = game.reading.tally
  threads = game.reading.threads.count

  <section class="panel gauges" aria-label="Instruments">
    <h1>{game.level.title}</h1>
    <div class="tally" aria-hidden="true">
      <span class="connected" style.flex-grow={tally.connected}></span>
      <span class="cut-off" style.flex-grow={tally.cut_off}></span>
      <span class="in-threads" style.flex-grow={tally.in_threads}></span>
    </div>
    <dl>
      <dt class="connected">"Under you"</dt>
      <dd>{tally.connected}</dd>
      if tally.cut_off > 0 {
        <dt class="cut-off">"Cut off"</dt>
        <dd>{tally.cut_off}</dd>
      }
      <dt class="in-threads">"In {threads.with_noun("thread", "threads")}"</dt>
      <dd>{tally.in_threads}</dd>
    </dl>
    <dl>
      <dt>"Lift"</dt>
      <dd class.low={game.reading.strength < rider_weight * 3 / 2}>
        "{game.reading.strength * 100 / rider_weight}%"
      </dd>
      <dt>"Lanterns"</dt>
      <dd>"{game.reading.lanterns} of {game.flight.course.lanterns.size}"</dd>
    </dl>
    <dl>
      <Countdown name="Sinks in" yards={game.forecast.sinks_in}/>
      <Countdown name="Under par in" yards={game.forecast.under_par_in}/>
      if game.forecast.cut is some(cut) { <Countdown name="Cut in" yards={cut.yards}/> }
    </dl>
  </section>
}

view Countdown(name: Str, yards: Int) {
  <dt>{name}</dt>
  <dd class.low={yards == 0}>
    if yards == 0 { "Now" } else { "{yards} yd" }
  </dd>
}

// The most urgent comes first.
fn what_to_say(reading: Reading, latest_news: News?) -> Text {
  if reading.is_over_terrace { return "Level out over the terrace to land." }
  if reading.is_sinking() { return "You're sinking! Fly back along the thread." }
  if latest_news is some(news) { return describe(news) }
  if reading.cannot_level_out {
    return "The ring is over a hole, so you can't level out. Fly back to mend it."
  }

  match game.flight.trail.yards() {
    0 if game.level == :palace_gate => "Move the rider toward the top of the carpet to set off."
    0..=25 => advice(game.level)
    else => ""
  }
}

fn describe(news: News) -> Text {
  match news {
    :cut(stitches) => "Cut in two! {stitches} stitches no longer hold you up."
    :mended(stitches) => "Mended. {stitches} stitches are lifting again."
    :brushed(run) => "A spire has caught the {run.edge.label}. Fly back to unhook it."
    :freed => "The thread is off the spire."
    :snipped => "Snipped. That run has stopped."
    :lantern => match game.flight.lanterns_left.size {
      0 => "That's every lantern. Now for the terrace."
      left => "A lantern! {left} to go."
    }
    :pulled(_) | :woven(_) => ""
  }
}
