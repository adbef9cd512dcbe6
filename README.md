# Stay on the Shore

A one-button dive into the Mandelbrot set. The view zooms steadily while a pointer circles its
center. Tap, click, or press Space or Enter, and the dive heads for the spot under the pointer.
Bright, curling coast feeds your score. Blank water and solid black drain it, and your air too. Last
to the sea floor, and you've magnified the set a trillion times.

Each dive ends with a strip of postcards to save, and a code or link that replays it for a friend.
Escape or P pauses, and M mutes. Your best dive at each of the four sites is kept in the browser.

    stet run --watch    # serves it at http://127.0.0.1:8080
    stet test           # runs the tests, which need Chromium
    stet release        # writes the site to site/dist, which works in any folder

It's written in Stet, whose pages are experimental. It has only been tried in Chromium.

## How a dive is scored

- There are 30 ticks to a second. Every 75 ticks is a *level*, which doubles the magnification.
- Every fifth tick, 448 points on a fixed grid inside the circle are sampled, as the sonar shows. A
  point is *shore* if it's outside the set but very near it.
- A view is rich if its share of shore is at least 5%, plus 1% for each level. It then earns that
  share in points, and gives back some air. Otherwise it costs the shortfall, and some air. Points
  count once at first, and once more for every five levels. The score stops at zero.
- A dive ends when the air runs out, when you surface from the pause menu, or at level 40.
- A point that hasn't escaped after 200 steps, plus 60 for each level, is black in both the picture
  and the score. So the very densest coast counts as black, though it isn't strictly in the set.
- If frames are over a quarter of a second apart, the dive slows down. It pauses when you leave it.

The brief has no air, sites or rising mark. They're this game's reading of "close in", and its way
to end a lost dive while it still has a score.

## The rules that it keeps

**Screen size and rendering speed never affect the score.** It's proved that a dive's view, score
and air are always just what its site and the ticks of its presses give, and that the score changes
only by a survey of the view on every fifth tick. That the survey tells shore from water and black
is only tested, and so is turning a key or a tap into a press on the right tick.

**Rich detail feeds the score, and anything less drains it.** That's proved, and so is that more
shore in a view never leaves you with less score or air.

**A replay code reproduces the same presses on the same ticks.** It's proved that every code reads
back as the recording that was written, and that a replay of a recording ends with the original's
presses, view, score and air, however its frames fall. It's only tested that a code with one wrong
character or a missing end is refused, and that a whole dive scores the same in Chromium as outside
a browser.

**The dive ends before the picture turns into blocks.** It's proved that a dive goes no deeper than
level 40, that every tile and postcard down to there has a valid grid of pixels, and that no two
rows or columns of such a grid round to the same number. Rounding inside an orbit isn't covered.
For that, a test paints the sea floor and looks for repeated rows and columns.

It's also proved that a press sets the target to the pointer's spot and nothing else moves the
target, and that recording a dive in the logbook never lowers a best score. Where that spot is, and
all that the page draws and says, is only tested. The choice of notes is tested, but nobody has
listened to them.

## The code

- `site/src/rules` is the game, with no screen or clock. Start at `dive.stet`. If a change would
  make old codes play differently, raise `edition` in `replay_code.stet`, and make a new example.
- `site/src/picture` paints the set as a pyramid of tiles, roughly at first and then finely. That
  runs as Wasm in workers, so a slow device gets a softer picture at the same pace.
- `site/src/page` has the state, the views and the canvas.

The page uses Stet's look, icons, dialog, toasts and shortcuts. It leaves out extra/zoomable, since
the game and not the player does the zooming, and extra/data_table, since nothing here is a table.
