import ./flight { landed_on_terrace }
import ./helpers { north, on_cut_nose, over }

// Flies north, and levels out if it comes to the terrace.
fn landed(chart: Str) -> Flight {
  var flight = over(chart)
  while flight.ending is none {
    flight.advance(if flight.is_over_terrace() { :level_out } else { north })
  }

  flight
}

test "par is met by exactly that many stitches" {
  flight = landed("T\n.\n*\n.\nG")
  expect Score.of(flight, flight.lift().stitches).stars() == 3
  expect Score.of(flight, flight.lift().stitches + 1).stars() == 2
}

test "a lantern that's left behind costs its star" {
  expect Score.of(landed("T.*\n...\n*..\n...\nG.."), 0)
    == Score { is_home: true, has_every_lantern: false, meets_par: true }
}

test "coming down in the streets earns nothing, even with every lantern" {
  expect Score.of(landed("...T\n*...\n....\nG..."), 0).stars() == 0
}

test "stitches that are cut off don't count toward par" {
  landed = landed_on_terrace(on_cut_nose(0))
  expect Score.of(landed, 76).meets_par and not Score.of(landed, 77).meets_par
}
