// Answers what happens in a flight with sparks and sounds.
import ./paint/sparks { Sparks }
import ./rules/balance { spot_of }
import ./rules/flight { Flight }
import ./rules/grid { Cell }
import ./rules/news { News }
import ./rules/vector { Vector }
import ./sound

pub var sparks = Sparks()

pub fn clear() { @sparks = Sparks() }
pub fn advance(seconds: F64) { @sparks.age_by(seconds) }

pub fn mark(news: News, flight: Flight) {
  sound.play(news)
  match news {
    :woven(cell) => @sparks.scatter(place_of(cell, flight), "#fff3c4", 2, 2.0)
    :brushed(run) => @sparks.scatter(place_of(run.start, flight), "#ff8a80", 14, 6.0)
    :cut(_) => @sparks.scatter(flight.place(), "#ff8a80", 30, 9.0)
    :mended(_) | :freed | :snipped => @sparks.scatter(flight.place(), "#fff3c4", 20, 8.0)
    :lantern => @sparks.scatter(flight.place(), "#ffc85a", 30, 10.0)
    :pulled(_) => return
  }
}

fn place_of(cell: Cell, flight: Flight) -> Vector { flight.place_of(spot_of(cell)) }
