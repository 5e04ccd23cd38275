# Reviews

## 2027-01-09, at aae0ea2

Two bugs, both in the controls. I found nothing wrong in the stitches, the lift, the snip's rules or
the forecast.

### What I tried

- **The built page, in Chromium:** keys, the mouse and two fingers, alone and together; Space with
  the focus on other buttons; X with Caps Lock and on other layouts; and eleven window sizes.
- **Saved rugs:** landing and reloading, a damaged gallery, and full storage. Full storage gets a
  notice. A damaged gallery shows as empty, but its text is set aside and not lost.
- **The proved rules, outside the page:** 150 random flights over the six courses, steered into
  spires, back along the thread, and with snips. Nothing panicked, the stitches always added up and
  kept their colors, and no snipped run grew. In 150 more, all 90 forecasts of a sinking or a cut
  that fell due came true on their yard. A snipped dome stayed in the way from 20 approaches, and
  the flight behind the title stayed up for ten minutes.

All the cases below are on The Palace Gate. Places are in pixels, across and then down.

### Bugs

**1. The Level out button does nothing while a finger is steering.** Nor do Pause and the sound.

- Input: on a touch screen of 360 by 640, take off, put a finger down at 80, 480 and slide it 120 up.
  Keep it down. A second later, tap Level out with another finger.
- Right: the carpet stops. README.md says "Level out takes over at once from a key, mouse or finger
  that's held", and on a phone the button is the only way to ask for it.
- Seen: the carpet flies on at full speed. "Under you" goes from 505 to 462 in five seconds. It still
  flies on once the first finger is lifted, and brushes a dome. The same tap with no other finger
  down stops it at 495. A second finger's tap on Pause doesn't pause, and one on the sound doesn't
  switch it. On Snip it works.

**2. A key is ignored while the mouse is held, and the mouse's old order comes back afterward.**

- Input: in a window of 912 by 912, take off and hold the mouse down at 456, 211 for two seconds.
  Press Down, and keep it held. Three seconds later let go of the mouse, and three seconds after that
  let go of Down. Touch nothing more.
- Right: Down takes over when it's pressed, since README.md says "Whichever was pressed last is in
  charge". When it's let go he stays on the tail, as he stays put after any key.
- Seen: for the first three seconds of Down the carpet goes on north, and "Under you" falls from 500
  to 474. It turns back once the mouse is up, and gets to 483. When Down is let go, he walks back to
  the nose by himself and flies north again, and four seconds later it's 466.
- The other way round is as bad. Hold Up for two seconds and click at 456, 800, with Up still held.
  The carpet goes on north, from 498 to 473 in three seconds. He obeys the click only when Up is let go.

### For the owner to decide

1. **Should pointing along a gap move him?** When the ring is over a gap and you point out through
   its open end, he stays where he is, and nothing says why. README.md allows that. In a window of
   912 by 912, hold Up for a second, press Space and wait three seconds. Hold Left until there are two
   threads, press Space and wait two seconds. Hold Up until fewer than 400 stitches are under you,
   and hold the mouse down at 100, 511, due left. He stays on the nose, and the carpet flies north
   into a dome. At 100, 400 it's the same, but at 100, 560 he moves and misses it. That's on the
   tests' clock, at 10 frames a second. By hand, the gap may fall on another row.
2. **Should the warning say so when the stronger part can't carry him?** Hold Up for 6.4 seconds,
   press Space and wait three seconds. Hold Left until there are two threads, press Space and wait two
   seconds. Then hold Up. For 30 yards the warning says "You'll keep the stronger part", and the cut
   takes his lift from 145% to 93%. That's the rule as it was asked for, and "Sinks in" is right, but
   the words sound safe.
3. **Should X and M work on a keyboard that isn't Latin?** On a Russian layout W steers, but the keys
   in X's and M's places neither snip nor switch the sound.
4. **Does a small phone on its side matter?** At 568 by 320, the line of advice covers the figure of
   "Cut in" and the carpet's tail. Only 360 by 640 and 800 by 360 were asked for.

## 2027-01-09, a second look, at b5068ac

Three more bugs: one after leaving the page, one after a pinch, and one in the landing's words. None
loses a stitch or a saved rug. The program hasn't changed since the review above, so its two bugs stand.

### What I tried

- **The built page, in headless Chromium, mostly on the real clock:** Back and Forward, another tab, a
  pinch, double clicks, and the keys after each way out of the pause. Also the title and the landing
  at 13 sizes, the saved picture, and a browser with no storage or no sound. Touch was emulated.
- **Speed and memory:** no frame took over 40 ms with up to eight threads out, and the heap didn't
  grow over 120 restarts.
- **Walls and the way home, outside the page:** 2,400 random flights by the keys, over the six
  courses. None panicked, got wedged for good, or jumped as much as a yard in a step. A simple pilot
  then flew 1,907 of them back along the thread, and 1,900 reached the gate with all 513 stitches.
  The other seven stalled against spires or sank, and none was trapped.
- **The reason given for a fall,** in 281 falls on the first four courses. Three were like bug 3.

Places are in pixels, across and then down.

### Bugs

**1. After Back and Forward, a key that was let go still steers, and Down can't turn him.**

- Input: come to the game from another page. Take off on The Palace Gate, and hold Up. Two seconds
  later, press the mouse's Back button. Let go of Up, and go Forward. A second later, hold Down for
  three seconds.
- Right: the flight is paused and Up is forgotten, as they are after a visit to another tab. At the
  least, Down turns him back, since it's the only key that's down.
- Seen: there's no pause, and the carpet flies north. Down changes nothing: "Under you" goes from 490
  to 464 while it's held, and is 447 two seconds after it's let go. Space clears it.

**2. After a pinch on the title, the flight has no buttons, and the zoom can't be undone.**

- Input: on a touch screen of 360 by 640, put two fingers down at 80, 400 and 280, 400, and move each
  22 outward, as if to read the rules. That zooms to 125%. Tap Take off. Then pinch in, or drag.
- Right: he can zoom out or slide the view, as he can on the title, or else the flight starts with
  all of it in view. On a phone, the buttons are the only way to level out, snip or pause.
- Seen: all four buttons are below the screen, and the top of the gauges and most of the map are off
  it too. Neither a pinch nor a drag moves the view. After a wider pinch, only a corner of the gauges
  shows and not the carpet, and a double tap doesn't help either.

**3. The landing says that he was cut off from the larger piece, when he kept it.**

- Input: on Lamp Sellers' Alleys, hold Up. After 11.5 seconds, when "Under you" is 419 or 418, hold
  Right as well, until he's down. The moment matters: a sixth of a second either way gives another cut.
- Right: "Too little was left to carry you." The warning said "You'll keep the stronger part", and he
  did. The flight's only cut left 123 stitches under him, and 115 cut off.
- Seen: "A run cut you off from the larger piece. Next time, move across before it goes through."
  That's the opposite of the warning, and would have put him on the smaller and weaker piece. By the
  landing, he has 78 under him and 100 cut off.

### For the owner to decide

1. **Should a double click on Take off steer?** The second click lands on the sky, and sends the
   rider there. In a window of 1000 by 700, the carpet sets off by itself and has lost 28 stitches
   four seconds later.
2. **May the notice of a failed save cover the buttons?** With storage blocked, at 360 by 640, tap
   the sound in a flight. "Your changes couldn't be saved on this device" covers all four buttons, and
   the flight isn't paused. With storage full, it covers Next flight, Fly again and All flights at the
   landing, at 800 by 360 too. It stays until Dismiss is tapped.
3. **Should the landing fit an upright phone?** At 360 by 640, after a safe landing, only the top edge
   of "Save the rug" shows until the dialog is scrolled. At 320 by 568 no button is whole.
