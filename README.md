# Stay on the Shore

A one-button dive into the Mandelbrot set. The view zooms steadily while a pointer circles its
center. Tap, click, or press Space or Enter, and the dive heads for the spot under the pointer.
Bright, curling coast feeds your score. Blank water and solid black drain it, and your air too. Last
to the sea floor, and you've magnified the set a trillion times.

Each dive ends with a strip of postcards to save, and a code or link that replays it for a friend,
who can race it and send the race back. Escape or P pauses and carries on, and M mutes. Your best
dive at each of the four sites is kept in the browser, from the moment that it ends. A dive that's
under way is lost if you close or reload the page.

    stet run --watch     # serves it at http://127.0.0.1:8080
    stet prove           # proves the claims
    stet test --scripts  # runs the tests and plays the built site, both of which need Chromium
    stet release         # writes the site to site/dist, which works in any folder

It's written in Stet, whose pages are experimental. It has only been tried in Chromium.

## How a dive is scored

- There are 30 ticks to a second. Every 75 ticks is a *level*, which doubles the magnification.
- The pointer goes round once in 64 ticks, or about 2.1 seconds. It's halfway from the center to the
  rim of the circle.
- Every fifth tick, 448 points on a fixed grid inside the circle are sampled, as the sonar shows. A
  point is *shore* if it's outside the set but very near it.
- A view is rich if its share of shore is at least 5%, plus 1% for each level. It then earns that
  share in points. Otherwise it costs the shortfall. Points count once at first, and once more for
  every five levels. The score stops at zero.
- A dive starts with 1,000 of air, which is the most that it can have. Each sampling of a rich view
  gives back 12. Any other costs 6, plus 30 times the part of the needed shore that's missing,
  rounded down. So half the needed shore costs 21, and none costs 36, which uses up full air in
  under five seconds.
- A dive ends when the air runs out, when you surface from the pause menu, or at level 40.
- A point that hasn't escaped after 200 steps, plus 60 for each level, is black in both the picture
  and the score. So the very densest coast counts as black, though it isn't strictly in the set.
  That black draws back at the top of each level.
- If frames are over a quarter of a second apart, the dive slows down. It pauses when you leave it.

The brief has no air, sites or rising mark. They're this game's reading of "close in", and its way
to end a lost dive while it still has a score.

## Which way the pointer turns

- Pointer, on the first screen, is Clockwise or Counterclockwise. The browser remembers it, and it's
  Clockwise at first, or if what was saved can't be read. Counterclockwise is the same pointer in a
  left-to-right mirror, and the picture isn't mirrored.
- Every dive that you start takes the choice as it then stands, by whatever button, and keeps it to
  its end. The results say "Counterclockwise" beside the site's name. Each site has one best,
  whichever way it was earned.
- A code says which way its dive turned. A replay or a rival turns that way, whatever you've chosen,
  and leaves your choice alone. So the two sides of a race can turn different ways.
- A clockwise dive has the code that it always had, so old codes, links and bests play as before. A
  copy of the page from before this choice refuses a counterclockwise code as another edition's.

## How a race is run

- Try to beat it starts a dive with the whole of the watched dive as its *rival*. It's offered
  during a replay, in its pause menu and on its results. Race your best here races your best, and
  the plain Dive button has no rival.
- The rival runs tick for tick with you. One gauge has your lead, which is labeled "You", or "This
  dive" in a replay. Another has the rival's score at your depth. A green diamond marks the center of
  its view while that's inside the circle. Once its dive has ended, the mark goes, its gauge says how
  it ended, and its score stays.
- The hints and the Replay label keep clear of the circle, so that they don't hide the mark. They're
  below it in any window from 360 to 440 pixels wide that's at least 1.45 times as tall, and beside
  it in one that's 4:3 or wider. In a squarer window, or on a phone as small as 320×568, they can
  still lie over it. On a short phone, the gauges reach into the top of the circle.
- The higher final score wins. If your dive ends first, the rest of the rival's is worked out before
  the results show, which can take a second or two. The results have a chart of both scores.
- Race again has the same rival. After Race your best here, it has the best as it then stands. Your
  dive counts for a best as any other does, and the rival's never does.
- After a race, Copy link gives `?dive=MINE&rival=THEIRS`, which replays the race from the `dive=`
  side. Try to beat it then races the `dive=` dive. The code is always of one dive alone.
- In an address or in pasted text, the rival is the unbroken run of ASCII letters and digits
  straight after the first `rival=`. The dive is looked for with that one run taken out, so a second
  copy of the rival's code in a message can still play. If the rival is empty, damaged, another
  edition's or from another site, the dive plays alone, and a notice says why for ten seconds.

## Limits

- Paste one link at a time. With two, one's dive can meet the other's rival.
- A race's link that an app has escaped keeps its rival only if it's opened, and not if it's pasted.
- In a very small window, the hint or a gauge can cover the pointer.
- A dive needs a real tap, click or key, and a browser that can run the painter, which is Wasm in a
  worker.
- The page doesn't start at an address with `user:password@` in it.

## The rules that it keeps

Under each rule is what's proved, and what's only tested. Three gaps are common to them all:

- All that the page draws, says and saves is only tested, and so is what each button and key does.
- The proofs are about the Stet code, and not the JavaScript and Wasm that it's turned into.
- Most proofs say nothing about a call that panics. An index or a range that the compiler can't
  prove safe is checked at run time.

### Diving

**Screen size and rendering speed never affect the score.**
- Proved: a dive's view, score and air depend only on its site, its pointer's direction and the
  ticks of its presses. The score and air change only when the view is sampled, on every fifth tick.
- Only tested: where the samples lie, how shore is told from water, that the view zooms steadily,
  and that there are 30 ticks to a second.

**Rich detail feeds the score, and anything less drains it.**
- Proved: the exact points that are won or lost, and that more shore in a view never leaves you with
  less score or air. A dive ends just when the air is gone or at level 40, unless you surface.
- Only tested: how much air comes and goes.

**A press lands on the tick that's on screen when the button goes down, and heads for the spot under
the pointer, whichever way it's turning.** Below 30 frames a second, some ticks are never on screen,
so there are fewer headings to choose from.
- Proved: a press is recorded on the next tick to run, and no other press is recorded. It sets the
  target to the pointer's spot, and nothing else moves the target. Each tick takes the view a
  twelfth of the way there.
- Only tested: that a key, a click or a tap makes one press, as it goes down. So are where the
  pointer's spot is, that one pointer mirrors the other, and that the screen shows that very spot.

**The pointer never changes direction during a dive.**
- Proved: a dive keeps the direction that it starts with, and so do its code and its replay.
- Only tested: that it starts with your choice, and that a choice in another tab leaves it alone.

**The dive pauses when you leave it.** A key that's still held down doesn't end the pause, and a
fresh Escape or P does.
- Only tested, for a hidden tab and for another window. The other window is just a `blur` event.

**A dive or a replay waits while the page says that the picture can't be loaded.** It pauses, at its
first tick if need be, and the pause menu says why. Only you can carry it on, and only once the
picture is back. Surface now and Skip to the end still work. A picture that's merely slow pauses
nothing, even if only one worker could be loaded. A request that hangs and never fails counts as
slow. So the dive goes on over blank water with no notice, and the postcards and Skip to the end can
wait for as long as it hangs.
- Proved: the clock runs no tick while the page knows that the picture can't be loaded.
- Only tested: all the rest, by withholding the files that paint the picture.

**Your dive never runs while a pinch has left part of the window off the screen.** It pauses, at its
first tick if need be, and a notice that stays on screen says why. Pinching out doesn't steer, and
you then carry on yourself. Every other screen can be zoomed, and a replay plays on while it is.
Inside another page's frame, the game can't tell that it's zoomed.
- Proved: the clock runs no tick of your own dive while the page knows that it's zoomed in.
- Only tested, on an emulated phone: that it knows before each frame, the pause and the notice.

**A new dive never lowers your best score at any site.**
- Proved, for the bests that the page has read. If what was saved can't be read, every site starts
  again with no best.

**The results show the score and the link without scrolling.** The heading, the score, Copy link,
the main button and a postcard are in view at once, and so are a race's winner and the rival's
score. "More below" shows until the rest has been scrolled to. The first screen has that sign too,
with Dive still in view. If the browser refuses to copy, just the code is left selected.
- Only tested: the results in thirteen windows from 320×568 and 568×320 up, and the first screen in
  five.

**With forced colors, what's chosen is marked, and the bars and the chart are easy to read.** They
take the theme's own colors. The pictures and the sonar keep theirs.
- Only tested, in Chromium's emulation of a light theme and a dark one.

### Codes

**A replay code reproduces the same presses on the same ticks.**
- Proved: every code reads back as the dive that it was written for. A replay ends with the
  original's presses, view, score and air, at any frame rate and whatever is pressed meanwhile.
- Only tested: that a whole dive scores the same in Chromium as outside a browser.

**A damaged code is refused.**
- Proved: a code that's pasted by itself is refused if it has one wrong ASCII character or a missing
  end. No pasted text makes the reader panic.
- Only tested: both of those for a link that's opened, that such a code is refused inside a pasted
  link or sentence, and that another edition's code is refused.

**A code can be pasted with a sentence round it.** Once any rival's code has been taken out, the
page tries these in turn, both on what's pasted and on the `dive=` of its own address:
1. The whole text as a code, or a link's code up to its end or an `&`. Spaces in it are ignored.
2. The first unbroken run of ASCII letters and digits that's a good code.

If nothing plays, but a run is another edition's code, that's the reason given. A code that's both
split by spaces and surrounded by words may be refused.
- Proved: that order, for any text.
- Only tested: taking the code out of a link, closing its spaces, and which characters end a run.

**A friend's code leaves the address when your own dive starts.** The site and the path stay as they
were, doubled slashes included, and Copy link uses them too.
- Only tested, at the top of a site and in a folder.

### Races

**The rival's score is what its own replay shows.**
- Proved: the rival is always at your depth, unless it has ended. Its view and score are those of
  its own replay at that depth, or at its end. The lead is your score less the rival's.
- Only tested: the gauges and the mark. That the gauges stay clear of the circle is tested at
  375×667, 390×800, 800×380 and 1280×800. The hints and the Replay label are tested there too, and
  across the range of upright phones, though only in one font.

**A rival never changes your dive.**
- Proved: a press, a frame, surfacing and skipping each leave your dive just as they would with no
  rival.

**The rival's whole dive counts.**
- Proved: no winner is named until both dives have ended, and the margin is your final score less
  that of the rival's whole dive.
- Only tested: that every race does get a result, which dive each button takes as the rival, and
  that a rival never sets a best.

**Whoever opens a race's link sees the same race.**
- Proved: given the same two dives, a replay has the same lead at every depth and the same final
  margin, at any frame rate. The link's ending, `?dive=MINE&rival=THEIRS`, reads back as both dives
  if it's pasted by itself. In any pasted text, the rival is found as "How a race is run" says, and
  it's accepted just when it's a good code at the same site.
- Only tested: that the whole link gives both dives, whether it's opened or pasted.

### The picture

The picture is made of square *tiles*, with a layer of them for each level.

**The same points are black in the picture and in the score.** The screen smooths a tile's pixels,
and while a tile is being painted, the level above or open water stands in for it.
- Proved: a pixel of a tile or a postcard is pure black, and a sample counts as black, just when its
  point hasn't escaped within that level's steps. The next level's tiles fade in early, and until
  their level comes they're black by the present level's steps. No point is dimmed for taking many
  steps.
- Only tested: that the other colors are bright enough to see, and the formula that stands in for
  the steps in the set's heart and largest bulb.

**The dive ends before the picture turns into blocks.**
- Proved: a dive goes no deeper than level 40. Down to there, every tile and postcard has its own
  grid of pixels, in which no two rows or columns round to the same number.
- Only tested: that rounding during a point's steps makes no blocks, by painting the sea floor and
  looking for repeated rows and columns. So is which tiles are painted and drawn, by comparing the
  example dive with a plain model at six depths.

**The pictures come back by themselves after the browser's graphics restart.** A paused dive stays
paused.
- Only tested, by crashing Chromium's graphics process at each step of a visit.

**Tiles are asked for ahead of where the view is gliding,** so that a slow device has them in time.
- Only tested: painting is stopped just after a press, and the layer that first shows 40 ticks later
  has to be whole.

### Other checks

`test/built-site.mjs` plays the built site from a subfolder with real workers and frames. It checks
the link, the saved postcards, muting, where a press lands, a refused copy, a race and its link,
that tiles are painted ahead and old ones freed, and what the page does when the picture can't be
loaded. The other scripts in `test/` pinch it, force its colors, restart the browser's graphics under
it, and open it at odd addresses.

Nothing checks how soft the picture gets on a slow device, since a page test's tiles are painted at
once. The choice of notes is tested, but nobody has listened to them.

## The code

- `site/src/rules` is the game, with no screen or clock. Start at `dive.stet`, and go on to
  `session.stet` and `race.stet`. If a change would make old codes play differently, raise `edition`
  in `replay_code.stet`, and make a new example.
- `site/src/picture` paints the set as a pyramid of tiles, roughly at first and then finely. That
  runs as Wasm in workers, so a slow device gets a softer picture at the same pace.
- `site/src/page` has the state, the views and the canvas.

The page uses Stet's look, icons, dialog, toasts and shortcuts. It leaves out extra/zoomable, since
the game and not the player does the zooming, and extra/data_table, since nothing here is a table.
The chart is plain SVG, since Stet has no part for one.
