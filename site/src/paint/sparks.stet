// Sparks are only for show. They mark a stitch coming home, a snag and a lantern.
import browser
import math { tau }
import ../rules/vector { Vector }
import ./pen { Pen }

const lifetime = 0.7  // In seconds.

data Spark { place: Vector, velocity: Vector, color: Text, age: F64 = 0.0 }

pub type Sparks { alive: List<Spark> = [] }

pub fn Sparks.new() -> Sparks { Sparks {} }

pub fn Sparks.scatter(edit self, place: Vector, color: Str, count: Int, speed: F64) {
  for _ in 0..count {
    angle = F64(Random.below(360)) / 360.0 * tau
    strength = speed * (0.4 + F64(Random.below(60)) / 100.0)
    @alive.push(Spark {
      place,
      velocity: Vector { x: angle.cos(), y: angle.sin() } * strength,
      color,
    })
  }
}

pub fn Sparks.age_by(edit self, seconds: F64) {
  for edit spark in @alive {
    spark.age += seconds
    spark.place += spark.velocity * seconds
  }

  @alive.retain(spark => spark.age < lifetime)
}

// Each is a star with four points, which shrinks away. The pen counts in yards.
pub fn Sparks.paint(self, pen: Pen) {
  for spark in @alive {
    (x, y, size) = (spark.place.x, spark.place.y, 0.5 * (1.0 - spark.age / lifetime))
    pen.fill_style = spark.color
    pen.begin_path()
    pen.move_to(x, y - size)
    for (dx, dy) in [(size, 0.0), (0.0, size), (-size, 0.0), (0.0, -size)] {
      pen.quadratic_curve_to(x, y, x + dx, y + dy)
    }

    pen.fill()
  }
}
