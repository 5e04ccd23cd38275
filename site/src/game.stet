// The flight that's under way.
import ./controls
import ./rules/flight { tick }
import ./rules/level { Level }
import ./rules/news { News, Reading, news_between }

pub var level = Level.palace_gate
pub var flight = Level.palace_gate.take_off()
pub var latest_news: News? = none

pub live reading = Reading.of(@flight)

pub fn take_off(chosen: Level) {
  @level = chosen
  @flight = chosen.take_off()
  announce.stop()
  @latest_news = none
  controls.let_go()
}

// Moves the flight on by one frame, in steps of about a tick.
pub fn advance(seconds: F64) {
  before = copy @reading
  steering = controls.steering(@flight)
  steps = (seconds / tick).round().to_int_clamped(1)
  for _ in 0..steps { @flight.advance(steering, seconds: seconds / F64(steps)) }

  if news_between(before, @reading).first() is some(news) { announce(news) }
}

action announce(news: News) {
  restart if running

  @latest_news = news
  await sleep(4s)
  @latest_news = none
}
