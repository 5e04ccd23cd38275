// The flights to choose from, each shown by the best rug that's come back from it.
import browser
import icons { Icon }
import ./game
import ./paint/portrait { paint_portrait }
import ./paint/rug { Cloth }
import ./rules/gallery { Rug }
import ./rules/grid { all_cells, percent_of_carpet }
import ./rules/level { Level }

pub view Flights() {
  <nav class="panel" aria-label="Flights">
    for level in Level.all {
      <Card level={level} best={game.gallery.rugs.get(level)}/>
    }
  </nav>
}

view Card(level: Level, best: Rug?) {
  cloth = Cloth { pattern: level.design(), connected: best?.cells else all_cells }

  <button class="plain" on.click={game.take_off(level)}>
    // Another tab may land a better rug, and then the key has this painted again.
    <canvas
      key={cloth.connected}
      width="208"
      height="272"
      aria-hidden="true"
      on.mount={paint_portrait(element, cloth, [])}
    ></canvas>
    <strong>{level.title}</strong>
    if best is some(rug) {
      <small>
        <span role="img" aria-label={rug.stars.with_noun("star", "stars")}>
          for star in 1..=3 {
            <span class.won={star <= rug.stars}><Icon name={icons.star}/></span>
          }
        </span>
        "{percent_of_carpet(rug.cells.size)}%"
      </small>
    } else {
      <small>"Not landed yet"</small>
    }
  </button>
}
