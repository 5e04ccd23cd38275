# The Carpet Is Unraveling

A game in a web page. A thread has caught on the palace gate, and every yard that you fly pulls
another stitch out of your carpet. There are six flights, from sunset to sunrise. In each, you
gather lanterns and land on a terrace with as much of the rug as you can keep.

It's written in Stet, whose pages are experimental. It has only been tried in Chromium.

    stet run --watch    # serves it at http://127.0.0.1:8080, with Node 22.15 or later
    stet test           # the page's tests need Chromium too
    stet prove

## How to play

- **Move the rider** with the arrow keys or W A S D, by pointing with the mouse button down, or by
  dragging a finger anywhere. The carpet slides toward his side of the white ring, which is the
  center of lift. That moves as the carpet unravels, so he has to as well.
- **Level out** with Space or the button. The rider walks to the ring, round any gap, and follows it
  until you steer again. Slow down over the terrace to land. Escape pauses, and M mutes.
- **You can't always level out.** If the ring is over a hole, or over a piece that's cut off, he
  goes to the nearest place on his own piece, and the carpet may still lean. The line of advice then
  says so, until the carpet is level or you steer again. Fly back to mend it.
- **Fly back along the thread,** within about four yards of it, to weave it in again. It's woven in
  from its near end only, so crossing an old stretch does nothing.
- **A spire that you brush** starts another run from that edge, and each run costs a stitch a yard.
  It shifts the center of lift, so a run on the other side can even things out. Left long enough, it
  cuts the carpet in two. Fly back past the spire to unhook it.
- **Under 100% lift** you sink, and have a few seconds to turn back. Gold lifts three times as much
  as other wool.

A flight earns a star for reaching the terrace, one for bringing every lantern, and one for keeping
enough stitches. The best rug from each is kept in the browser, and a landing can be saved as a
picture.

## The rules that it keeps

These are proved, for any design and anything that the player does.

1. **Every stitch is either in the carpet or in a trailing thread,** and is there just once. A
   stitch that's out belongs to a yard of a thread that's still attached. (`Carpet`, `Trail`)
2. **Stitches return in exactly the reverse order they left, with their original colors.** That's
   one order across all the threads. A carpet with nothing out is as it was woven.
   (`Carpet.pull`, `Carpet.weave_back`)
3. **Lift and its center come only from the part that's connected to the seat.** They're sums over
   just the stitches that can be reached from it, side by side, without crossing a hole.
   (`seat_piece`, `lift_of`) Turning those sums into lean, speed and height is only tested.

It's also proved that the rider never sits on a hole, that a yard paid out costs one stitch for each
thread until only his own is left, that winding a yard in returns that yard's stitches and no
others, that the three counts of stitches add up to 513, that only a landing on the terrace earns
stars, and that a worse flight never replaces a better rug in the gallery.

However he's steered, it's proved that the rider walks only from a stitch to one beside it, so never
over a hole or across a corner (`Flight.move_rider`), and that Level out finds a route over cloth to
any stitch of his own piece (`route_from`). That he picks the place nearest the ring, gets there by
a short way, and goes no faster than the keys move him is only tested, on carpets of random shapes.

These are only tested too: when a yard is paid out or wound in, the shape of a run, steering, winds,
meeting a spire, landing, saving, and what the page draws and says. A test pilot flies each course
to three stars. The sounds are run in the tests, but nothing checks how they sound.

## Where the brief was silent

- Sitting on a stitch holds it down. When a run reaches the rider, he scrambles one stitch aside.
- A piece that's been cut off stays in the carpet, hanging from the warp, so weaving back mends it.
  It lifts nothing, touches no spire, and doesn't count toward the score.
- The rider can't cross a gap. But if he's left on fewer than 30 stitches, where he couldn't steer,
  he leaps to the nearest larger piece that has that many.
- A pause ends Level out, as it does all steering, and the line about a hole goes with it. That line
  also goes once there's a place on his piece where he'd be level, even before he gets there.
- The thread has four yards of slack, and moving about within that costs nothing.

## The code

- `site/src/rules/` has no vars or views. Read `carpet`, `piece` and `trail` for the three rules,
  `flight` for the physics, and `way` for the walk to the ring. The courses are in `charts`, and the
  designs in `pattern`.
- `site/src/paint/` draws on canvases, and changes nothing in the game.
- `site/src/` has the state (`game`, `controls`) and a file for each screen.

The page uses Stet's look, dialogs, shortcuts and icons. It leaves out toasts, since a stack of
notices would cover the sky. One line of advice, which the most urgent news replaces, does that job.
The steering keys aren't shortcuts, since they act for as long as they're held.
