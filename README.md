# Stay on the Shore

A one-button dive into the Mandelbrot set. The view zooms steadily while a pointer circles its
center. Tap, click, or press Space or Enter, and the dive heads for the spot under the pointer.
Bright, curling coast feeds your score. Blank water and solid black drain it, and your air too. Last
to the sea floor, and you've magnified the set a trillion times.

Each dive ends with a strip of postcards to save, and a code or link that replays it for a friend,
who can race it and send the race back. Escape or P pauses and carries on, and M mutes. Your best
dive at each of the four sites is kept in the browser, from the moment that it ends. A dive that's
under way is lost if you close or reload the page.

    stet run --watch     # serves it at http://127.0.0.1:8080
    stet prove           # proves the claims
    stet test --scripts  # runs the tests and plays the built site, both of which need Chromium
    stet release         # writes the site to site/dist, which works in any folder

It's written in Stet, whose pages are experimental. It has only been tried in Chromium.

## How a dive is scored

- There are 30 ticks to a second. Every 75 ticks is a *level*, which doubles the magnification.
- The pointer goes round once in 64 ticks, or about 2.1 seconds. It's halfway from the center to the
  rim of the circle.
- Every fifth tick, 448 points on a fixed grid inside the circle are sampled, as the sonar shows. A
  point is *shore* if it's outside the set but very near it.
- A view is rich if its share of shore is at least 5%, plus 1% for each level. It then earns that
  share in points. Otherwise it costs the shortfall. Points count once at first, and once more for
  every five levels. The score stops at zero.
- A dive starts with 1,000 of air, which is the most that it can have. Each sampling of a rich view
  gives back 12. Any other costs 6, plus 30 times the part of the needed shore that's missing,
  rounded down. So half the needed shore costs 21, and none costs 36, which uses up full air in
  under five seconds.
- A dive ends when the air runs out, when you surface from the pause menu, or at level 40.
- A point that hasn't escaped after 200 steps, plus 60 for each level, is black in both the picture
  and the score. So the very densest coast counts as black, though it isn't strictly in the set.
  That black draws back at the top of each level.
- If frames are over a quarter of a second apart, the dive slows down. It pauses when you leave it.

The brief has no air, sites or rising mark. They're this game's reading of "close in", and its way
to end a lost dive while it still has a score.

## Which way the pointer turns

- Pointer, on the first screen, is Clockwise or Counterclockwise. The browser remembers it, and it's
  Clockwise at first, or if what was saved can't be read. Counterclockwise is the same pointer in a
  left-to-right mirror, and the picture isn't mirrored.
- Every dive that you start takes the choice as it then stands, by whatever button, and keeps it to
  its end. The results say "Counterclockwise" beside the site's name. Each site has one best,
  whichever way it was earned.
- A code says which way its dive turned. A replay or a rival turns that way, whatever you've chosen,
  and leaves your choice alone. So the two sides of a race can turn different ways.
- A clockwise dive has the code that it always had, so old codes, links and bests play as before. A
  copy of the page from before this choice refuses a counterclockwise code as another edition's.

## How a race is run

- Try to beat it starts a dive with the whole of the watched dive as its *rival*. It's offered
  during a replay, in its pause menu and on its results. Race your best here races your best, and
  the plain Dive button has no rival.
- The rival runs tick for tick with you. One gauge has your lead, which is labeled "You", or "This
  dive" in a replay. Another has the rival's score at your depth. A green diamond marks the center of
  its view while that's inside the circle. Once its dive has ended, the mark goes, its gauge says how
  it ended, and its score stays.
- The hints and the Replay label keep clear of the circle, so that they don't hide the mark. They're
  below it on an upright phone, and beside it in a window that's 4:3 or wider. In a squarer window,
  or on a phone as short as 320×568, they can still lie over it.
- The higher final score wins. If your dive ends first, the rest of the rival's is worked out before
  the results show, which can take a second or two. The results have a chart of both scores.
- Race again has the same rival. After Race your best here, it has the best as it then stands. Your
  dive counts for a best as any other does, and the rival's never does.
- After a race, Copy link gives `?dive=MINE&rival=THEIRS`, which replays the race from the `dive=`
  side. Try to beat it then races the `dive=` dive. The code is always of one dive alone.
- In an address or in pasted text, the rival is the unbroken run of ASCII letters and digits
  straight after the first `rival=`. The dive is looked for with that one run taken out, so a second
  copy of the rival's code in a message can still play. If the rival is empty, damaged, another
  edition's or from another site, the dive plays alone, and a notice says why for ten seconds.

## The rules that it keeps

**Screen size and rendering speed never affect the score.** It's proved that a dive's view, score
and air are always just what its site, its pointer's direction and the ticks of its presses give,
and that the score and air change only by a survey of the view on every fifth tick. Where the grid's
cells lie, how the survey tells shore from water, and that the clock gives 30 ticks a second are
only tested.

**Rich detail feeds the score, and anything less drains it.** That's proved, with the exact points
that are won or lost, and so is that more shore in a view never leaves you with less score or air.
How much air comes and goes is only tested. It's also proved that a dive ends just when the air is
gone or at level 40, unless you surface.

**A press lands on the tick that's on screen when the button goes down.** It's proved that a press
is recorded on the next tick to run, that no other press is recorded, that a press sets the target
to the pointer's spot and nothing else moves the target, and that each tick takes the view a twelfth
of the way there. That a key, the mouse or a finger makes one press, as it goes down, is only
tested. So are where the pointer's spot is, and that the stage is showing that very tick. Below 30
frames a second, some ticks are never on screen, so there are fewer headings to choose from.

**A press heads for the spot under the pointer, whichever way it's turning.** The proofs above hold
for both directions. It's only tested that one pointer is the other's mirror image, at every depth,
and that the stage draws the pointer and its dots there.

**The pointer never changes direction during a dive.** It's proved that a dive starts with the
direction that it's given, that no press, frame, skip or surfacing changes it, and that its code and
its replay have that direction too. That each button gives it your choice, that the choice is saved,
and that a choice in another tab leaves a dive alone are only tested.

**The dive pauses when you leave it.** That's only tested, for a hidden tab and for another window.
The second test sends the page a `blur` event, and doesn't open a real window. It's also tested that
a key that's still held down doesn't end a pause, and that a fresh Escape or P does.

**No tick runs while the page says that the picture can't be loaded.** A dive or a replay pauses
then, and one that's started waits at its first tick. The pause menu says why. Only the player
carries it on, and only once the picture is back. Surface now and Skip to the end still work, and a
picture that's merely slow pauses nothing, even if only one worker could be loaded. It's proved that
the stage's clock runs no tick while the painter is known to be missing. The rest is only tested, by
withholding the painter's files. A request for the picture that hangs and never fails counts as
slow, so it raises no notice, and the dive goes on over blank water. The postcards and Skip to the
end can then wait for as long as it does.

**A replay code reproduces the same presses on the same ticks.** It's proved that every code reads
back as the recording that was written, and that a replay of a recording ends with the original's
presses, view, score and air, however its frames fall and whatever is pressed meanwhile. It's proved
that a code with one wrong ASCII character or a missing end is refused, and that no text makes the
reader panic. It's only tested that such a code is refused in a sentence too, that another edition's
is refused, and that a whole dive scores the same in Chromium as outside a browser.

**A code can be pasted with a sentence round it.** Text that's just a code, or has a link with the
code at its end or before an `&`, plays even if spaces have got into the code. Failing that, the
first unbroken run of ASCII letters and digits that's a good code plays. If there's none, but a run
is another edition's code, that's the reason given. So a code that's both split by spaces and
surrounded by words may be refused. That order is proved, for any text. Taking the code out of a
link, closing its spaces and which characters end a run are only tested. So is that the page reads
both what's pasted and the `dive=` of its own address in this way. These proofs, and those about a
wrong character or a missing end, are about the text once any rival's code has been taken out.

**The rival's score is what its own replay shows.** It's proved that the rival is always at your
depth unless it has ended, that its view and score are then just those of its own replay, or of its
end, and that the lead is your score less that one. The gauges and where the mark is drawn are only
tested. So is that a race's gauges and the hints stay clear of the circle, at 375×667, 390×800,
800×380 and 1280×800.

**A rival never changes your dive.** It's proved that a press, a frame, surfacing and skipping each
leave your dive exactly as they would with no rival.

**The rival's whole dive counts.** It's proved that there's no winner until both dives have ended,
and that the margin is your final score less that of the rival's whole dive. The wording, the chart,
which dive each button takes as the rival, and that a rival never sets a best are only tested.

**Whoever opens a race's link sees the same race.** It's proved that a replay of a race has the same
lead at every depth and the same final margin, however the frames of either fell, and that the
`?dive=MINE&rival=THEIRS` that's written reads back as both dives. It's proved for any text that the
rival is the run after the first `rival=`, that the dive is looked for as if that run weren't there,
and that a rival is accepted just when it's a good code at the same site. Taking `dive=` out of the
page's own address, a race's link inside a sentence and the notice's reason are only tested.

**The results show the score and the link without scrolling.** The heading, the score, Copy link,
the main button and a postcard are in view at once, and "More below" shows until the rest has been
scrolled to. That's only tested, in thirteen windows from 320×568 and 568×320 up. It's also tested
that if the browser refuses to copy, the whole code is left selected, and nothing else. After a
race, who won and the rival's score are beside the score, which is tested in the same windows. The
first screen has "More below" too, with Dive still in view, and that's tested in five.

**The same points are black in the picture and in the score.** It's proved that a pixel of a tile or
a postcard is pure black, and a survey's cell is black, just when its point hasn't escaped within
that level's steps. That covers the painter's fast loop, which follows four points at once. The next
level's tiles fade in early, as previews, and it's proved that those are black by the present
level's steps. It's also proved that the palette doesn't dim a point for taking many steps. That its
colors are bright enough to see is only tested, and so is the formula from which both sides take the
set's heart and largest bulb. The proof stops at the tile, so that the stage draws the right image
of each is only tested too. The stage smooths its pixels, and while a tile is still being painted,
the level above or open water stands in for it.

**The dive ends before the picture turns into blocks.** It's proved that a dive goes no deeper than
level 40, that every tile and postcard down to there has a valid grid of pixels at its own place and
level, and that no two rows or columns of such a grid round to the same number. Rounding inside an
orbit isn't covered. For that, a test paints the sea floor and looks for repeated rows and columns.
Which tiles are painted and drawn is only tested: the example is played to the sea floor, and the
stage is compared with a plain model at six depths.

**During a dive, tiles are asked for ahead of where the view is gliding,** so that a slow device has
them in time. That's only tested. The built site stops painting just after a press, and the layer
that first shows 40 ticks later has to be whole.

It's also proved that recording a dive in the logbook never lowers a best score. All that the page
draws, says and saves is only tested. `test/built-site.mjs` plays the built site from a subfolder
with real workers and frames. It checks the link, the saved postcards, muting, where a press lands,
a refused copy, a race and its link, that tiles are painted ahead and old ones freed, and what the
page does when its painter can't be loaded.

The proofs are about the Stet code, and not the JavaScript and Wasm that it's turned into. Most say
nothing about a call that panics: an index or a range that the compiler can't prove safe is checked
at run time.

Nothing checks how soft the picture gets on a slow device, since a page test's tiles are painted at
once. The choice of notes is tested, but nobody has listened to them.

## The code

- `site/src/rules` is the game, with no screen or clock. Start at `dive.stet`, and go on to
  `session.stet` and `race.stet`. If a change would make old codes play differently, raise `edition`
  in `replay_code.stet`, and make a new example.
- `site/src/picture` paints the set as a pyramid of tiles, roughly at first and then finely. That
  runs as Wasm in workers, so a slow device gets a softer picture at the same pace.
- `site/src/page` has the state, the views and the canvas.

The page uses Stet's look, icons, dialog, toasts and shortcuts. It leaves out extra/zoomable, since
the game and not the player does the zooming, and extra/data_table, since nothing here is a table.
The chart is plain SVG, since Stet has no part for one.
