# The Carpet Is Unraveling

A game in a web page. A thread has caught on the palace gate, and every yard that you fly pulls
another stitch out of your carpet. There are six flights, from sunset to sunrise. In each, you
gather lanterns and land on a terrace with as much of the rug as you can keep.

It's written in Stet, whose pages are experimental. It has only been tried in Chromium.

    stet run --watch    # serves it at http://127.0.0.1:8080, with Node 22.15 or later
    stet test           # the page's tests need Chromium too, and --scripts adds those in test/
    stet prove

## How to play

- **Move the rider** with the arrow keys or W A S D, by pointing with the mouse button down, or by
  dragging a finger anywhere. The carpet slides toward his side of the white ring, which is the
  center of lift. That moves as the carpet unravels, so he has to as well.
- **The keys move him straight,** and stop at a gap. Pointing, a click or a drag takes him round it
  by a short way. If his goal unravels or is cut off first, he goes to the place on his own piece
  that's nearest to it.
- **Pointing off his piece** picks the last of it on the way from the ring to the pointer. If none
  lies on that way, as when you point along a gap, he goes to the place on his piece that's nearest
  to the pointer. A sliver of a stitch on the way may not count. A drag picks in the same way.
- **A finger's drag goes on across a gap,** however slowly it's made. Past the outer edge of his
  piece it stores nothing up, so he answers as soon as it turns back.
- **Level out** with Space or the button. The rider walks to the ring, round any gap, and follows it
  until you steer again. Slow down over the terrace to land. Escape pauses, and M turns the sound
  on or off, even during the pause.
- **Whichever was pressed last is in charge:** Level out, a steering key, or the mouse or a finger on
  the sky. It takes over at once, and whatever was held steers again only once it's pressed afresh.
  Keys held together combine. While one finger or the mouse is steering, another on the sky is
  ignored, but not once the first has been taken over from. Shift makes no difference to Space.
- **A button acts once for each tap,** even while another finger steers. A finger that slides off it
  before lifting does nothing. The pause's buttons and the landing's are the same.
- **A flight starts and resumes with all of it in view,** however you've pinched to zoom. The title,
  the pause and the landing keep that zoom, until you pinch in on one of them.
- **You can't always level out.** If the ring is over a hole, or over a piece that's cut off, he
  goes to the nearest place on his own piece, and the carpet may still lean. The line of advice then
  says so, until the carpet is level or you steer again. Fly back to mend it.
- **Fly back along the thread,** within about four yards of it, to weave it in again. It's woven in
  from its near end only, so crossing an old stretch does nothing.
- **A spire that you brush** starts another run from that edge, and each run costs a stitch a yard.
  It shifts the center of lift, so a run on the other side can even things out. Left long enough, it
  cuts the carpet in two. Fly back past the spire to unhook it. A spire holds one thread at a time,
  so brushing it again starts no run until that thread is off.
- **Snip** with X or the button, once a flight. Of the spires that hold a thread, the one that caught
  you last loses its hold, and its run stops where it is. It starts no more runs in this flight, but
  its dome is still in the way. The gate's thread can't be snipped. With nothing to snip, or in a
  pause, X does nothing and doesn't spend the snip. Steering goes on, and Shift makes no difference.
- **Under 100% lift** you sink, and have a few seconds to turn back. Gold lifts three times as much
  as other wool.

A flight earns a star for reaching the terrace, one for bringing every lantern, and one for keeping
enough stitches. The best rug from each is kept in the browser, and a landing can be saved as a
picture.

## Reading the forecast

The forecast is what would happen if yard after yard were paid out from now, with the threads that
are running and no new spire brushed. It has the rider stay where he is, but for scrambling from a run
and leaping from a scrap. It changes at once when he moves or snips, so try another seat and see
what that would buy you.

- **Sinks in** counts the yards until your lift is under 100%. "1 yd" means that the next yard does
  it, and "Now" that it's already so. The circle on the map is that many yards from the carpet. It's
  often too large to show, and at "Now" there's none.
- **Under par in** counts the yards until you have too few stitches under you for the third star.
  Flying back along the thread gives those yards back, so a far lantern needn't cost you par.
- **Frayed stitches,** with white wisps on them, are the ones that the next 10 yards will take.
- **Cut in** appears when a cut is 30 yards off or nearer. A cut is a yard that leaves your piece at
  least 8 stitches smaller, with at least 8 more cut off.
- **Shaded cloth,** which is dark and striped, is what that cut will take from you. Cloth that's
  already cut off is faded instead, and has no hem.
- **The warning** says "Move across, or fly back" if the shaded cloth has more lift than the piece
  that you'll keep. Otherwise, a tie included, it says "You'll keep the stronger part". The shading
  can be under the rider, if the cut will leave him on a scrap and he'll leap.

In a pause the gauges, the map, the warning and the marks stay behind the dialog, and stand still.
The flight behind the title, the landing, its picture and the gallery have no marks.

## Limits

- The reason for a fall goes by the counts at the landing, and not by those at the cut.
- "You'll keep the stronger part" doesn't promise that it will carry him. "Sinks in" tells that.
- X and M go by their letters, so they need a Latin layout.
- 360 by 640 and 800 by 360 are the smallest screens, and an upright landing may scroll.
- A double click on Take off also steers.
- The notice of a failed save may cover buttons until it's dismissed.

## The rules that it keeps

### Proved

These hold for any design and anything that the player does. They're about the game's rules. That
keys, buttons and fingers reach those rules, and all that the page draws and says, is only tested.

The rider's *piece* is the cloth that he can reach from his seat, side by side, without crossing a
hole. A *scrap* is a piece of fewer than 30 stitches. A *run* is the order in which one thread takes
stitches, and *knots* mark each yard of the path flown. The names in brackets say where the claims are.

1. **Every stitch is either in the carpet or in a trailing thread,** and is there just once. A
   stitch that's out is on a thread that's still there to be woven in, even if it's been snipped.
   (`Carpet`, `Trail`)
2. **Stitches return in exactly the reverse order they left, with their original colors.** That's
   one order across all the threads. A carpet with nothing out is as it was woven.
   (`Carpet`, `Carpet.pull`, `Carpet.weave_back`)
3. **Lift and balance come only from the rider's piece.** Nothing that's cut off changes the lift or
   its center. The carpet leans by those and by where he sits, and by nothing else. The formulas for
   the center, the lean and the speed are only tested.
   (`seat_piece`, `lift_of`, `only_the_piece_lifts`, `Flight.glide`)

| Also proved | Only tested |
|-|-|
| A yard is wound in when the carpet is back within 3.8 yards of the last knot but one. Otherwise a yard is paid out when it's more than 4 from the last knot. (`Trail.follow`) | That knots are laid a yard apart, and that the distances are taken from where the carpet really is |
| At each new yard, every thread that hasn't been snipped takes the next stitch of its own run. A new thread takes one at once. That goes on until only the rider's stitch is left. (`Trail.pay_out`, `Trail.catch_on`) | |
| A snipped run never takes another stitch, and its spire starts no other. The snip is never given back in a flight, and the gate's thread is never snipped. (`Trail`, `Flight`, `Trail.catch_on`) | That its dome is still in the way, and that starting over gives the snip back |
| A snip works exactly when a spire holds a thread, the snip is unspent and the flight isn't over. It stops the latest spire's thread, and moves no stitch, nor the rider. (`Flight.can_snip`, `Flight.snip`, `Trail.snip`) | That X does nothing in a pause or on the title, and that steering goes on |
| A flight starts with its snip, and only snipping spends it. Until then, no thread misses a yard. (`Flight.new`, `Flight.advance`, `every_thread_runs_until_a_snip`) | That a flight with no snip goes just as it did before there were scissors |
| The gate's run takes whole rows from the tail. A spire's run begins with a lane five stitches wide, inward from the brush. Its first stitch is within two of the one that was brushed, unless that one is all that's left of the rider's piece. (`run`, `Trail.catch_on`) | Going to and fro along a row, the order of the later lanes, and which edge and stitch a brush picks |
| Winding a yard in returns that yard's stitches and no others, and frees the threads that began there. The gate's thread never comes free, and no spire holds two. (`Trail.wind_in`, `Trail`) | That no spire is so near the gate that its thread could never come free |
| Each step of a flight, about a sixtieth of a second, pays out or winds in one yard at most. No other yard's stitches move, and a stitch leaves only for a new yard or a new thread. (`Flight.advance`) | That touching a spire does start a thread |
| The stitch that a spire brushes is always on the rider's piece. (`Contact.between`) | That cut-off cloth can't set off a brush or push the carpet aside. When a spire is touched, and how the carpet slides off |
| Nothing that's cut off decides whether the carpet is over the terrace, in a wind or within reach of a lantern. (`only_the_piece_meets_the_course`) | That those are measured from the white ring, and that just the lanterns within reach are picked up |
| A piece with under 100% lift sinks, and one with 100% or more never comes down in the streets. Coming down counts as a landing exactly when it's over the terrace, and the flight then stays as it ended. (`Flight.advance`) | That slowing down over the terrace does land you. How fast it sinks or climbs, and where the terrace ends |
| The rider never sits on a hole. However he's steered, he walks only from a stitch to one beside it. A run moves him by one stitch, and only when his own is the next to go. He leaps only from a scrap, and never to one. (`Carpet`, `Flight.move_rider`, `step_aside`, `leap_off_scrap`) | Which stitch he scrambles to, and that he does leap, to the nearest piece |
| Of Level out, the keys and a pointer, only one is in charge, and no other order is kept behind it. Level out and a freshly pressed key always take over, and so does a pointer unless another is steering. Repeating, moving or letting go of one that was taken over from changes nothing. (`Helm`) | Telling a press from a repeat, and that the rider is steered by the one in charge |
| Level out and pointing can always find a route over cloth to any stitch of his piece. (`route_from`) | That he picks the place nearest his goal, gets there by a short way, and goes no faster than the keys move him |
| Pointing at a place on his piece picks that very place. Pointing anywhere else picks some place on his piece, even with the ring over a gap. (`Flight.seat_toward`) | Which place that is, and which place a mouse or a finger's drag is pointing at |
| Only a landing on the terrace earns stars. Par counts just the rider's piece, and that's the rug that a flight brings home. The count of lanterns never falls. (`Score.of`, `Rug.of`, `Flight.advance`) | When a lantern is picked up |
| The gallery takes a rug exactly when it has a star and beats that flight's best, and nothing else in it changes. (`Gallery.keep_if_best`) | That each landing's rug is offered to it under the right flight, and saved |
| News of a brush, a lantern or a snip comes only when there's just been one. News of a freed thread comes only when fewer are running. News of a cut comes only when his piece has shrunk, and of a mend only when stitches have come back. (`news_between`) | That an ordinary yard isn't called a cut or a mend. That each piece of news does get told, with the right figures |
| The forecast is what paying out yard after yard would find, with his scrambles and leaps. Each count is the first yard that does it, and the frayed stitches are those that ten yards take. It finds the first cut within 30 yards, the stitches that he'll lose to it, and whether they lift more than he'll keep. (`Forecast.of`) | That it comes true in a real flight, and that the page keeps it up to date |
| The three counts of stitches add up to 513, and the lift that's reported is that of the rider's piece. The stitches that are marked for drawing as cut off are just those that are. (`tally_of`, `Reading.of`, `Cloth.of`) | The percentages, in the gauges and at the landing |

### Tested

Besides the right-hand column, steering and winds are only tested. Leveling out, pointing and the
lean are compared with plain models on carpets of random shapes. On such a carpet, a straight drag
to a place on his piece has to end there in any number of slides, and a step has to go the same with
the cut-off cloth taken away, among winds and lanterns and at the terrace too. Drags that wobble or
curve are tried on a few plain gaps. The page's tests compare a few random runs of keys, Level out
and pauses with a model of which is in charge, and try each of a key, the mouse, a finger and Space
taking over from the others. They also land with a piece cut off, and read back
the figures, the picture and the saved rug. The coil of lost wool has to keep off a rug of any
shape. A test pilot flies each course to three stars. The sounds are run in the tests, but nothing
checks how they sound.

The forecast is compared with what then happens, on random carpets with up to ten threads, and after
a snip too. It works on a copy, so it can't change a flight. Six flights that were recorded before
the forecast and the snip still go the same. The page's tests read back its gauges, marks, circle
and warning, and check the layout at 360 by 640 and 800 by 360, with and without a touch screen. No
screen reader has been tried: they only check that the warning is an alert whose words don't change
with the yards. Its speed was measured by hand.

The page's tests snip by key, click and tap, and with a second finger while the first steers. They
read back the advice, the button, the pause's list of keys, and the spire and its thread in the sky.

The flight's buttons and the pause's are each tapped and slid off, alone and with another finger on
the sky. Two scripts in test/ play the built page in Chromium. One pinches on the title, in a pause
and at a landing, and the other leaves by Back, by another page and by another tab. Touch is
emulated in all of these, and hasn't been tried on a device.

### Checked as it runs

A step of a flight has to be from 0 to 0.03 seconds, and the rider has to be within the stitch
that's his seat. A saved gallery is checked as it's read, and one with an impossible stitch or number
of stars counts as empty.

## Where the brief was silent

- Sitting on a stitch holds it down. When a run reaches the rider, he scrambles one stitch aside.
- A piece that's been cut off stays in the carpet, hanging from the warp, so weaving back mends it.
  It lifts nothing, touches no spire, and doesn't count toward the score. Pointing at it or past it
  is like pointing at a hole.
- A held mouse points afresh at every frame. So if the cloth under it unravels, it's then pointing
  at a hole, and picks a place as any pointing off his piece does.
- The terrace, the lanterns and the winds go by where the white ring is. The threads and the camera
  follow the middle of all the cloth, cut off or not, so that they don't jump at a cut.
- The rider can't cross a gap. But if he's left on fewer than 30 stitches, where he couldn't steer,
  he leaps to the nearest larger piece that has that many. He doesn't leap from 30.
- Leaving for another window, tab or page pauses the flight. If Back or Forward loads the page anew,
  it shows the title.
- A pause lets go of any key or pointer that's held. Level out carries on afterward, and so does a
  walk to where you clicked.
- The line about a hole goes once there's a place on his piece where he'd be level, even before he
  gets there.
- Only thread that's paid out costs stitches. It has four yards of slack, so circling within that is
  free.
- A snipped thread lies loose beside the gate's, over the yards at which it took its stitches. Flying
  back there weaves them in, in their turn, and flying out again doesn't take them. Until it's all
  woven in it counts in "In 2 threads", and there's no news when it goes, as no spire had hold of it.
- Flying back doesn't give the snip back, or let that spire catch you again.
- As with a brush, the advice about the terrace and about sinking comes before the news of a snip.
- The forecast looks past the yard that sinks him, so "Cut in" can be more than "Sinks in". Only the
  first cut is shaded, and a few stitches that come away before it aren't.

## The code

- `site/src/rules/` has no vars or views. Read `carpet`, `piece` and `trail` for the three rules,
  `flight` for the physics, `way` for the walk round a gap, `drag` for a finger, and `helm` for
  which control is in charge. `forecast` looks ahead, and `footing` is what makes that quick. The
  courses are in `charts`, and the designs in `pattern`.
- `site/src/paint/` draws on canvases, and changes nothing in the game.
- `site/src/` has the state (`game`, `controls`) and a file for each screen. `taps` has the button
  that any finger can tap, and `zoom` keeps a flight in view.

The page uses Stet's look, dialogs, shortcuts and icons. It leaves out toasts, since a stack of
notices would cover the sky. One line of advice, which the most urgent news replaces, does that job.
The warning of a cut isn't a toast either, since it stays for as long as the cut is near.
The steering keys aren't shortcuts, since they act for as long as they're held.
