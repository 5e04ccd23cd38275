# The Carpet Is Unraveling

This is a game in a web page. A thread has caught on the palace gate, and every yard that you fly
pulls another stitch out of your carpet. You steer by moving the rider around on what's left. In
each of six flights, from sunset to sunrise, you gather lanterns and land on a terrace with as much
of the rug as you can keep.

It's written in Stet, whose pages are experimental. It needs Node 22.15 or later, and has only been
tried in Chromium.

## Your first flight

1. Run `stet run` in this folder, and open http://127.0.0.1:8080.
2. Click **The Palace Gate**. The gauge "Under you" starts at 513 stitches.
3. Hold the **Up** arrow. The rider walks to the carpet's nose, and it flies north. On the way it
   picks up a lantern and brushes a dome, which starts a second thread. Keep going.
4. When "Under you" falls below **390**, about 12 seconds in, let go and press **Space**. He walks
   back to the white ring, and the carpet slows down over the round terrace.
5. It settles, and the page says **Safe on the terrace**. If you've missed, steer back over the
   terrace with the arrows, and press Space again.

That earns one star of three. For the others, bring every lantern and keep 385 stitches. Flying back
along the thread weaves them in again. [The rules](#the-rules) have the rest.

## What's proved, and what's only tested

What's proved holds for any design and anything that the player does, and the names in brackets say
where its claims are. The proofs are about the rules. That keys, buttons and fingers reach those
rules is only tested, and so is all that the page draws and says.

The rider's *piece* is the cloth that he can reach from his seat, side by side, without crossing a
hole. A *scrap* is a piece of fewer than 30 stitches, and the white *ring* is his piece's center of
lift. A *run* is the order in which one thread takes stitches, and *knots* mark each yard flown.
A flight goes on in *steps* of about a sixtieth of a second.

The three rules of the brief are proved.

1. **Every stitch is either in the carpet or in a trailing thread,** and is there just once. One
   that's out is on a thread that can still be woven in, even after a snip. (`Carpet`, `Trail`)
2. **Stitches return in exactly the reverse order they left, with their original colors.** That's
   one order across all the threads, and a carpet with nothing out is as it was woven. (`Carpet`)
3. **Lift and balance come only from the rider's piece.** The carpet leans by that piece's lift and
   by where he sits, and by nothing else. (`lift_of`, `only_the_piece_lifts`, `Flight.glide`)

| | This is proved | This is only tested |
|-|-|-|
| Threads | A step pays out or winds in one yard at most, and a stitch leaves only for a new yard or a new thread. A new yard gives each running thread the next stitch of its run, until only the rider's is left. Winding it in returns just those, and frees the threads that began there. The gate's thread never comes free. (`Trail`, `Flight.advance`) | Knots are laid a yard apart, and are measured from where the carpet really is. No spire is so near the gate that its thread could never come free. |
| Runs | The gate's run takes whole rows from the tail. A spire's begins with a lane five wide. It takes a stitch at once, within two of the one that was brushed, unless that's all that's left of his piece. (`run`, `Trail.catch_on`) | A run goes to and fro along each row, and takes the later lanes in order. |
| Spires | A spire brushes only the rider's piece, and never holds two threads. (`Contact.between`, `Trail`) | A touch starts a thread from the edge and the stitch that touched, and the carpet slides off. Cut-off cloth does neither. |
| The snip | A flight starts with one, and only snipping spends it. While it's unspent, it works exactly when a spire holds a thread and the flight isn't over. It stops the latest spire's run for good, never the gate's, and moves no stitch, nor the rider. (`Flight.snip`, `Trail`) | The dome stays in the way, steering goes on, and starting over gives the snip back. X does nothing in a pause or on the title. |
| Flying | A piece with under 100% lift sinks, and any other never comes down in the streets. Coming down is a landing exactly when it's over the terrace, and the flight then stays as it ended. Nothing that's cut off decides whether he's over the terrace, in a wind or at a lantern. (`Flight.advance`, `only_the_piece_meets_the_course`) | The center, the lean, the speed, the sinking and the winds follow their formulas. Slowing down over the terrace lands you, and just the lanterns within reach of the ring are picked up. |
| The rider | He never sits on a hole, and walks only from a stitch to one beside it. There's a route to every stitch of his piece. A run moves him by one stitch, and only when his own is next. He leaps only from a scrap, and never to one. (`Flight.move_rider`, `route_from`, `step_aside`, `leap_off_scrap`) | He gets as near his goal as he can, by a short way, and no faster than the keys move him. He scrambles ahead of a run, and does leap, to the nearest piece. |
| Pointing | Pointing at a place on his piece picks that place, and pointing anywhere else picks some place on it. (`seat_toward`) | It picks the place that the rules give, and the mouse and a drag point where they should. |
| Taking over | Only one control is in charge, and no order waits behind it. Level out and a fresh key always take over, and so does a pointer unless another is steering. One that was taken over from changes nothing by repeating, moving or being let go. (`Helm`) | The page tells a press from a repeat, and the rider obeys the one in charge. |
| Stars | Only the terrace earns stars. Par and the rug that's brought home count just his piece, and the count of lanterns never falls. The gallery takes a rug exactly when it has a star and beats that flight's best, and changes nothing else. (`Score.of`, `Rug.of`, `Gallery.keep_if_best`) | Each landing's rug is offered under the right flight, and is saved. |
| News | A brush, a lantern or a snip is told only when there's just been one. A freed thread is told only when fewer are running, a cut only when his piece has shrunk, and a mend only when stitches have come back. (`news_between`) | Each piece of news does get told, with the right figures. An ordinary yard isn't called a cut or a mend. |
| The forecast | Its counts, its frayed stitches and its cut are just what paying out yard after yard would find. (`Forecast.of`) | It comes true in a real flight, and the page keeps it up to date. |
| The gauges | The three counts add up to 513, the lift is that of his piece, and just the cut-off stitches are marked for drawing as cut off. (`tally_of`, `Reading.of`, `Cloth.of`) | The percentages are right, in the gauges and at the landing. |

**The rules' tests** compare walking, pointing, the lean and the forecast with plain models, on
carpets of random shapes. Straight drags are tried on those too, and wobbling ones on a few plain
gaps. A test pilot flies each course to three stars, and six recorded flights have to go as they
were recorded.

**The page's tests** play it by key, mouse and finger, and fly the first flight above. They read back
the gauges, the advice, the sky, the map, the landing and the saved rug, and check the layout on a
phone. Two scripts in test/ pinch the built page and leave it.

**A few things are checked as it runs.** A step has to be from 0 to 0.03 seconds, and the rider has
to be within the stitch that's his seat. A saved gallery with an impossible stitch or number of
stars counts as empty.

**Some things aren't checked.** The sounds are run, but no test hears them, and the speed was
measured by hand. Touch has only been emulated. No screen reader has been tried, though the warning
is tested to be an alert whose words don't change with the yards.

## The rules

### Flying and landing

- The carpet slides toward the rider's side of the ring, which moves as the carpet unravels.
- Under 100% lift you sink, and have a few seconds to turn back. Gold lifts three times as much as
  other wool.
- Slow down over the terrace to land. The terrace, lanterns and winds go by where the ring is.
- A flight earns a star for reaching the terrace, one for bringing every lantern, and one for *par*,
  which is keeping enough stitches. The best rug from each is kept in the browser.
- The landing shows the rug with its lost wool coiled clear of it, and can be saved as a picture.

### Steering

- **The arrow keys or W A S D** move him straight, and stop at a gap. Keys held together combine.
- **A click, a held mouse or a finger's drag** sends him to a place, round any gap by a short way.
  If that place unravels or is cut off first, he goes to the nearest on his piece. A held mouse
  points afresh at every frame.
- **Pointing or dragging off his piece,** at the sky, a hole or cut-off cloth, picks the last of his
  piece on the way from the ring. A sliver of a stitch may not count. If none lies on that way, as
  when you point along a gap, it picks the place nearest the pointer.
- **A drag** can start anywhere, and goes on across a gap, however slowly it's made. Past the outer
  edge of his piece it stores nothing up, so he answers as soon as it turns back.
- **Level out,** with Space or the button, walks him to the ring, and he follows it until you steer
  again. If the ring isn't over his piece, he goes as near as he can, and the carpet may still lean.
  The advice then says so, until you steer again or his piece has a place where he'd be level.
- **Whichever was pressed last is in charge,** of Level out, a steering key, the mouse and a finger.
  It takes over at once, and whatever was held steers again only once it's pressed afresh. While a
  finger or the mouse is in charge, another on the sky is ignored.

### Threads and spires

- A thread has four yards of slack, so circling within that is free. Beyond it, each yard costs a
  stitch for every running thread.
- Flying back weaves a yard in once you're within 3.8 yards of the last knot but one. So a thread
  comes in from its near end only, and crossing an old stretch does nothing.
- Brushing a spire starts another run from that edge. It shifts the ring, so a run on the other side
  can even things out. Left long enough, it cuts the carpet in two.
- A spire holds one thread at a time. Fly back past it to unhook that.
- Sitting on a stitch holds it down. When a run reaches the rider, he scrambles one stitch aside.
- A piece that's cut off hangs from the warp, so weaving back mends it. It lifts nothing, touches no
  spire and doesn't count toward the score. The threads and the camera follow the middle of all the
  cloth, so that they don't jump at a cut.
- The rider can't cross a gap, but from a scrap he leaps to the nearest piece of 30 stitches or more.

### The snip

- X or the button snips, once a flight. Of the spires that hold a thread, the one that caught you
  last loses its hold, and its run stops. The gate's thread can't be snipped.
- That spire starts no more runs in this flight, but its dome is still in the way. Flying back
  doesn't change that, or give the snip back.
- With nothing to snip, or in a pause, X does nothing and doesn't spend the snip. Steering goes on
  through a snip.
- The snipped thread lies loose beside the gate's, over the yards at which it took its stitches.
  Flying back weaves them in, in their turn, and flying out again doesn't take them. It counts in
  "In 2 threads" until it's all woven in, and there's no news when it goes.

### The forecast

The forecast is what would happen if yard after yard were paid out from now, with no new spire
brushed. It has the rider stay where he is, but for his scrambles and leaps. It changes at once when
he moves or snips.

- **Sinks in** counts the yards until your lift is under 100%. "1 yd" means that the next yard does
  it, and "Now" that it's already so. The circle on the map is that many yards from the carpet. It's
  often too large to show, and at "Now" there's none.
- **Under par in** counts the yards until you have too few stitches for par. Flying back gives those
  yards back.
- **Frayed stitches,** with white wisps on them, are those that the next 10 yards will take.
- **Cut in** appears when a cut is 30 yards off or nearer, even if he'll sink first. A cut is a yard
  that leaves his piece at least 8 stitches smaller, with at least 8 more cut off.
- **Shaded cloth,** which is dark and striped, is what that first cut will take, and leaves out a few
  stitches that come away before it. It can be under the rider, if he'll leap. Cloth that's already
  cut off is faded instead, and has no hem.
- **The warning** says "Move across, or fly back" if the shaded cloth has more lift than the piece
  that you'll keep. Otherwise, a tie included, it says "You'll keep the stronger part".

The flight behind the title, the landing, its picture and the gallery have none of these marks.

### The pause and the page

- Escape pauses, and so does leaving for another window, tab or page. If Back or Forward loads the
  page anew, it shows the title.
- A pause lets go of any key or pointer that's held, but Level out and a walk to a click carry on
  afterward. The gauges, the map, the warning and the marks stand still behind it.
- M turns the sound on or off, even in a pause. Shift makes no difference to Space or X.
- The advice about the terrace and about sinking comes before the news of a brush or a snip.
- A button of the flight, the pause or the landing acts once for each tap, even while another finger
  steers. A finger that slides off it before lifting does nothing.
- A flight starts and resumes with all of it in view, however you've pinched to zoom. The title, the
  pause and the landing keep that zoom, until you pinch in on one of them.

## Limits

- The reason for a fall goes by the counts at the landing, and not by those at the cut.
- "You'll keep the stronger part" doesn't promise that it will carry him. "Sinks in" tells that.
- X and M go by their letters, so they need a Latin layout.
- 360 by 640 and 800 by 360 are the smallest screens, and an upright landing may scroll.
- A double click on Take off also steers.
- The notice of a failed save may cover buttons until it's dismissed.

## The code

    stet run --watch    # serves the page, and follows your edits
    stet test           # needs Chromium too, and --scripts adds those in test/
    stet prove

- `site/src/rules/` has no vars or views. Read `carpet`, `piece` and `trail` for the three rules, and
  then `flight`, with `balance` for the lean and `contact` for spires. `way` walks the rider round a
  gap, and `leap` takes him off a scrap. `pointing` and `drag` say where he's sent, and `helm` which
  control is in charge. `forecast` looks ahead, and `footing` makes that quick. The courses are in
  `charts`, and the designs in `pattern`.
- `site/src/paint/` draws on canvases, and changes nothing in the game. Its shapes are in `pen`, and
  its shared colors in `palette`.
- `site/src/` has the state, in `game` and `controls`, and a file for each screen. Every key goes
  through `keys`, even from the `dialogs`. `taps` has the button that any finger can tap, and `zoom`
  keeps a flight in view.
- Tests lie beside what they test, and `snip.tests` and `taking_over.tests` each follow one rule
  through the page. The rules and the page each have a `helpers.tests`. The helpers that reach inside
  a flight are at the top of `rules/flight.tests`. Rows and columns count from 0 everywhere.

The page uses Stet's look, dialogs, shortcuts and icons. It leaves out toasts, since a stack of
notices would cover the sky. One line of advice, which the most urgent news replaces, does that job,
and the warning stays for as long as a cut is near. The steering keys aren't shortcuts, since they
act for as long as they're held.
