fn reading(connected: Int, cut_off: Int, running_edges: [Edge], lanterns: Int = 0) -> Reading {
  Reading {
    tally: Tally { connected, cut_off, in_threads: cell_count - connected - cut_off },
    strength: connected,
    running_edges,
    lanterns,
    is_over_terrace: false,
  }
}

test "plain unraveling isn't news, even of a piece that's been cut off" {
  expect news_between(reading(400, 0, [:tail]), reading(399, 0, [:tail])).is_empty()
  expect news_between(reading(200, 90, [:tail]), reading(200, 80, [:tail])).is_empty()
}

test "a cut is news, and so is its mending" {
  (joined, cut) = (reading(330, 0, [:tail, :left]), reading(228, 100, [:tail, :left]))
  expect news_between(joined, cut) == [News.cut(100)]
  expect news_between(cut, joined) == [News.mended(100)]
}

test "a brush names its edge, and comes before a lantern" {
  (clear, caught) = (reading(400, 0, [:tail]), reading(399, 0, [:tail, :right], lanterns: 1))
  expect news_between(clear, caught) == [News.brushed(:right), :lantern]
  expect news_between(caught, clear) == [News.freed]
}
