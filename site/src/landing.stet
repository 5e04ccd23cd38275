// What's shown when the carpet is down: the rug that's left, and how the flight went.
import browser
import icons { Icon }
import ./dialogs { AlertDialog }
import ./game
import ./paint/portrait { paint_portrait }
import ./paint/rug { Cloth }
import ./rules/grid { percent_of_carpet }
import ./rules/score { Score }
import ./taps { Button }

pub view Landing() {
  carpet = game.flight.trail.carpet
  score = game.score

  <AlertDialog class="landing" aria-labelledby="verdict" on.close={game.go_to_title()}>
    <canvas
      id="rug"
      width="780"
      height="1020"
      role="img"
      aria-label="What's left of the rug"
      on.mount={paint_portrait(element, Cloth.of(carpet), carpet.loose)}
    ></canvas>
    <div class="report">
      <p class="eyebrow">{game.level.title}</p>
      // The heading has the focus, so a Space that was meant for landing presses no button.
      <h2 id="verdict" tabindex="-1" autofocus>
        if score.is_home { "Safe on the terrace" } else { "Down in the streets" }
      </h2>
      <Account/>
      if score.is_home {
        <Goals score={score}/>
      } else if game.reading.tally.cut_off > game.reading.tally.connected {
        <p>
          "A run cut you off from the larger piece. Next time, move across before it goes through."
        </p>
      } else {
        <p>
          "Too little was left to carry you. Flying back along the thread brings the lift back."
        </p>
      }
      <Choices is_home={score.is_home}/>
    </div>
  </AlertDialog>
}

view Account() {
  tally = game.reading.tally
  threads = game.reading.threads.count

  <p class="share">
    <strong>"{percent_of_carpet(tally.connected)}%"</strong>" of the rug is still under you"
  </p>
  <dl>
    <div><dt>"Under you"</dt><dd>{tally.connected}</dd></div>
    <div><dt>"Cut off"</dt><dd>{tally.cut_off}</dd></div>
    <div><dt>"In {threads.with_noun("thread", "threads")}"</dt><dd>{tally.in_threads}</dd></div>
  </dl>
}

view Goals(score: Score) {
  lanterns = game.flight.course.lanterns.size

  <ul>
    <Goal is_met={score.is_home}>"Reach the terrace"</Goal>
    <Goal is_met={score.has_every_lantern}>
      "Bring every lantern ({game.reading.lanterns} of {lanterns})"
    </Goal>
    <Goal is_met={score.meets_par}>"Keep {game.level.par} stitches under you"</Goal>
  </ul>
}

view Goal(is_met: Bool, children: view()) {
  <li class.met={is_met}>
    <span role="img" aria-label={if is_met { "Done" } else { "Missed" }}>
      <Icon name={icons.star}/>
    </span>
    children()
  </li>
}

view Choices(is_home: Bool) {
  next = if is_home { game.level.next() } else { none }

  <div class="row">
    if next is some(level) {
      <Button class="primary" on.press={game.take_off(level)}>"Next flight"</Button>
    }
    <Button class.primary={next is none} on.press={game.take_off(game.level)}>"Fly again"</Button>
    <Button on.press={game.go_to_title()}>"All flights"</Button>
    <Button on.press={await save_picture()}><Icon name={icons.download}/>"Save the rug"</Button>
  </div>
}

fn save_picture() {
  canvas = document.element("canvas#rug")
  picture = await canvas.blob("image/png") else return
  Files.download(File([picture], "what-was-left.png", type: "image/png"))
}
