// The flight that's under way, and what's kept of earlier ones.
import storage
import ./controls
import ./effects
import ./rules/flight { Steering, tick }
import ./rules/forecast { Forecast }
import ./rules/gallery { Gallery, Rug }
import ./rules/level { Level }
import ./rules/news { News, Reading, news_between }
import ./rules/pilot
import ./rules/score { Score }
import ./sound

pub type Phase = title | flying | paused | landed

pub var phase = Phase.title
pub var level = Level.palace_gate
pub var flight = Level.palace_gate.take_off()
pub var latest_news: News? = none

pub live reading = Reading.of(@flight)
pub live score = Score.of(@flight, @level.par)

// Most frames leave the trail the same, and going through this spares them a new forecast.
live trail = @flight.trail
pub live forecast = Forecast.of(@trail, @flight.perch, @level.par)

live saved = storage.slot("gallery", Gallery {})
pub live gallery = @saved.value

pub fn take_off(chosen: Level) {
  @phase = :flying
  @level = chosen
  @flight = chosen.take_off()
  announce.stop()
  @latest_news = none
  controls.reset()
  effects.clear()
  sound.wake()
}

pub fn go_to_title() {
  take_off(:palace_gate)
  @phase = :title
}

pub fn pause() {
  if @phase != :flying { return }
  @phase = :paused

  // A release that comes during the pause may never be reported.
  controls.let_go()
}

pub fn resume() { @phase = :flying }

pub fn snip() {
  before = copy @reading
  @flight.snip()
  tell(news_between(before, @reading))
}

// Moves the game on by one frame.
pub fn advance(seconds: F64) {
  effects.advance(seconds)
  match @phase {
    :title => fly(pilot.show_off(@flight), seconds)
    :flying => play(seconds)
    :paused | :landed => return
  }
}

fn play(seconds: F64) {
  before = copy @reading
  fly(controls.steering(@flight), seconds)
  tell(news_between(before, @reading))
  if @flight.ending is not none { land() }
}

fn tell(all_news: [News]) {
  for news in all_news { effects.mark(news, @flight) }
  if all_news.first_where(news => news.is_headline()) is some(headline) { announce(headline) }
}

fn land() {
  @phase = :landed
  sound.play_landing(@score.is_home)
  (flown, rug) = (@level, Rug.of(@flight, @level.par))
  @saved.change(it => it.keep_if_best(flown, rug))
}

fn fly(steering: Steering, seconds: F64) {
  steps = (seconds / tick).round().to_int_clamped(1)
  for _ in 0..steps { @flight.advance(steering, seconds: seconds / F64(steps)) }
}

action announce(news: News) {
  restart if running

  @latest_news = news
  await sleep(4s)
  @latest_news = none
}
