// What a flight passes through: the gate, spires, winds, lanterns and the terrace. It's in yards.
import ./vector { Vector }

// Each letter of a chart stands for a square this wide.
pub const tile = 5.0

pub const terrace_radius = 4.5
const wind_speed = 4.0

pub data Spire { place: Vector, radius: F64 }

// Cloth folds round the outside of a dome, so only this much of it stops the carpet.
pub fn Spire.core(self) -> F64 { @radius - 0.9 }

// A square of moving air.
pub data Gust { place: Vector, wind: Vector }

pub data Course {
  size: Vector,
  gate: Vector = Vector {},
  terrace: Vector = Vector {},
  spires: List<Spire> = [],
  lanterns: List<Vector> = [],
  gusts: List<Gust> = [],
}

// In a chart, G is the gate, T the terrace, * a lantern, o a spire and O a great dome. The arrows
// < > ^ v are winds, and a dot is still air.
pub fn Course.from_chart(chart: Str) -> Course {
  lines = chart.lines()
  var course = Course { size: Vector { x: F64(lines[0].size - 1), y: F64(lines.size - 1) } * tile }
  for row, line in lines {
    for column, letter in line.bytes {
      place = Vector { x: F64(column), y: F64(row) } * tile
      course.add(letter, place)

      // A crosswind blows on past whatever stands in it.
      if letter is 'o' | 'O' | '*' and column > 0 and line[column - 1] is '<' | '>' {
        course.add(line[column - 1], place)
      }
    }
  }

  course
}

fn Course.add(edit self, letter: u8, place: Vector) {
  match letter {
    'G' => @gate = place
    'T' => @terrace = place
    '*' => @lanterns.push(place)
    'o' => @spires.push(Spire { place, radius: 1.5 })
    'O' => @spires.push(Spire { place, radius: 2.9 })
    '<' => @gusts.push(Gust { place, wind: Vector { x: -wind_speed } })
    '>' => @gusts.push(Gust { place, wind: Vector { x: wind_speed } })
    '^' => @gusts.push(Gust { place, wind: Vector { y: -wind_speed } })
    'v' => @gusts.push(Gust { place, wind: Vector { y: wind_speed } })
    '.' => return
    else => panic("a chart has a letter that means nothing")
  }
}

pub fn Course.wind_at(self, place: Vector) -> Vector {
  gust = @gusts.first_where(gust => {
    (gust.place.x - place.x).abs() <= tile / 2.0 and (gust.place.y - place.y).abs() <= tile / 2.0
  })

  gust?.wind else Vector {}
}

test "a chart is read a square at a time" {
  course = Course.from_chart("T.O\n*>.\noG.")
  expect course.size == Vector { x: 10.0, y: 10.0 }
  expect course.gate == Vector { x: 5.0, y: 10.0 } and course.terrace == Vector {}
  expect course.lanterns == [Vector { y: 5.0 }]
  expect course.spires.map(spire => (spire.place.x, spire.radius)) == [(10.0, 2.9), (0.0, 1.5)]
  expect course.wind_at(Vector { x: 7.0, y: 3.0 }) == Vector { x: 4.0 }
  expect course.wind_at(Vector { x: 8.0, y: 3.0 }) == Vector {}
}

test "a spire gives no shelter from a crosswind" {
  expect Course.from_chart("<o<").wind_at(Vector { x: 5.0 }) == Vector { x: -4.0 }
}

test "each wind blows the way that its arrow points" {
  winds = Course.from_chart("<>^v").gusts.map(gust => (gust.wind.x, gust.wind.y))
  expect winds == [(-4.0, 0.0), (4.0, 0.0), (0.0, -4.0), (0.0, 4.0)]
}
