// The six flights that a player can choose from.
import ./carpet { Pattern }
import ./charts
import ./course { Course }
import ./flight { Flight }
import ./pattern

// `par` is how many stitches a good pilot brings home, along with every lantern.
pub table Level | title: Str             | par: Int {
  palace_gate   | "The Palace Gate"      | 385
  alleys        | "Lamp Sellers' Alleys" | 380
  needle        | "The Needle's Eye"     | 260
  simoom        | "The Simoom"           | 365
  labyrinth     | "The Vizier's Maze"    | 320
  dawn          | "The Road to Dawn"     | 260
}

pub table advice(level: Level) -> Str {
  :palace_gate => "Gather the lanterns, and land on the terrace to the north."
  :alleys      => "The lanterns hang in dead ends. Fly back along your thread, and the trip is free."
  :needle      => "The gap is narrower than the carpet. Choose which edge to give up, or go round."
  :simoom      => "Sit into the wind, or it will blow you off your own thread."
  :labyrinth   => "Your thread remembers the way. Follow it out of every wrong turn."
  :dawn        => "The road is long and the carpet is short. Waste nothing."
}

pub fn Level.course(self) -> Course {
  match self {
    :palace_gate => charts.palace_gate
    :alleys => charts.alleys
    :needle => charts.needle
    :simoom => charts.simoom
    :labyrinth => charts.labyrinth
    :dawn => charts.dawn
  }
}

pub fn Level.design(self) -> Pattern {
  match self {
    :palace_gate => pattern.medallion
    :alleys => pattern.garden
    :needle => pattern.star
    :simoom => pattern.kilim
    :labyrinth => pattern.maze
    :dawn => pattern.sunrise
  }
}

pub fn Level.take_off(self) -> Flight { Flight(@course(), @design()) }
pub fn Level.next(self) -> Level? { Level.all.get(Int(self) + 1) }
