# Stay on the Shore

Stay on the Shore is a one-button game for a web browser, in which you fall into the Mandelbrot set
and try to keep its coast in view. Bright, curling coast feeds your score. Blank water and solid
black drain it, and your air too. If you last to the sea floor, you've magnified the set a trillion
times. Each dive ends with postcards to save, and a link that a friend can watch and race.

## How to play

**Start it.** The game is written in Stet. Run this in the project's folder, and open
http://127.0.0.1:8080.

    stet run --watch

**Play a dive.** Choose one of the four sites, and then Dive. The view zooms steadily while a pointer
circles its center. When the pointer is over bright coast, tap, click, or press Space or Enter.
Escape or P pauses, and M mutes.

**Race a friend's link.** Open the link, or paste it into the form on the first screen. Here is one
to try, with Pointer left at Clockwise.

1. Open http://127.0.0.1:8080/?dive=IF136S025U5p. It replays a short dive that scores 481 points.
2. Choose Try to beat it, and press nothing. After about 20 seconds you're lost at sea with 1,814
   points, and the results say "Won by 1,333".
3. Choose Copy link, to send the race back. It gives
   `http://127.0.0.1:8080/?dive=W113Dn00&rival=IF136S025U5p`.

## The rules, and how they're checked

Each group of rules ends with what is proved about it, for every input. **Everything else is only
tested,** including all that the page draws, says and saves, and what each button and key does. The
proofs are about the Stet code, and not the JavaScript and Wasm that it's turned into. Most say
nothing about a call that panics, as one does if an index or a range fails its check at run time.

### Steering

- There are 30 ticks to a second. Every 75 ticks is a *level*, which doubles the magnification. If
  frames are over a quarter of a second apart, the dive slows down.
- The pointer goes round once in 64 ticks, halfway from the center to the rim of the circle.
- A press lands on the tick that's on screen when the button goes down. It makes the spot under the
  pointer the target, and each tick takes the view a twelfth of the way there.
- Pointer, on the first screen, is Clockwise or Counterclockwise. One is the other in a left-to-right
  mirror, though the picture isn't mirrored. The browser remembers the choice, which is Clockwise at
  first, or if what was saved can't be read.
- Every dive that you start takes the choice as it then stands, and keeps it to its end, whatever
  another tab chooses. The results say "Counterclockwise" beside the site's name. A replay or a rival
  turns as its own dive did, and leaves your choice alone.

**It's proved** that a press is recorded on the next tick to run, and that no other is recorded. The
target and the view move just as described. A dive keeps the direction that it starts with, and so
do its code and its replay. **Only tests** cover the pace, the steady zoom, where the pointer's spot
is, the mirror, and that a dive starts with your choice.

### Score and air

- Every fifth tick, 448 points on a fixed grid inside the circle are sampled, as the sonar shows. So
  screen size and rendering speed never affect the score. A point is *shore* if it's outside the set
  but very near it.
- A view is *rich* if its share of shore is at least 5%, plus 1% for each level. It then earns that
  share in points, and otherwise it costs the shortfall. Points count once at first, and once more
  for every five levels. The score stops at zero.
- A dive starts with 1,000 of air, which is the most that it can have. A rich view gives back 12. Any
  other costs 6, plus 30 times the part of the needed shore that's missing, rounded down.
- A dive ends when the air runs out, when you surface from the pause menu, or at level 40.
- The browser keeps one best for each site, whichever way the pointer turned, from the moment that
  the dive ends. A new dive never lowers a best. Your dive in a race counts, and a rival's never does.

**It's proved** that a dive's view, score and air depend only on its site, its direction and the
ticks of its presses. The score and air change only on every fifth tick, the points are exactly
those above, and more shore never leaves you with less score or air. A dive ends just when the rule
says, and no dive lowers a best that the page has read. **Only tests** cover where the samples lie,
how shore is told from water, and how much air comes and goes.

### Pausing

- A dive pauses when you leave it for another tab or window. Carry on ends a pause, and so does a
  fresh Escape or P. A key that's still held down doesn't.
- A dive or a replay waits while the page says that the picture can't be loaded. A picture that's
  merely slow pauses nothing, even if only one worker could be loaded.
- Your own dive also waits while a pinch has left part of the window off the screen. Pinching out
  doesn't steer. Every other screen can be zoomed, and a replay plays on while it is.
- A dive that has to wait pauses, at its first tick if need be, and a notice says why. A pinch's
  notice stays on screen. Only you can carry the dive on, and only once the cause has gone. Surface
  now and Skip to the end still work.

**It's proved** that the clock runs no tick while the page knows that the picture can't be loaded,
and none of your own dive while it knows of a pinch. **Only tests** cover finding those out, and the
pause itself. Their other window is just a `blur` event.

### Codes and links

- A code holds one dive, and replays the same presses on the same ticks. Old codes, links and bests
  still play. A code that's damaged, or from another edition of the game, is refused.
- Copy link gives the page's own site and path, doubled slashes included, and then `?dive=MINE`.
  After a race it adds `&rival=THEIRS`, and replays the same race from the `dive=` side. If the
  browser refuses to copy, just the code is left selected.
- A code or a link can have a sentence round it. The page reads pasted text and its own address in
  these steps, though in an address only `dive=` can hold the dive.
  1. It takes out the rival's code, which is the *run* straight after the first `rival=`. A run is an
     unbroken row of ASCII letters and digits. A second copy of that code can still play as the dive.
  2. It tries the whole text as a code, or a link's code up to its end or an `&`, ignoring spaces.
  3. It tries each run in turn, and plays the first good code. If there's none, but a run is another
     edition's code, that's the reason given.
- If the rival is empty, damaged, another edition's or from another site, the dive plays alone, and a
  notice says why for ten seconds.
- A friend's code leaves the address when your own dive starts, and the site and the path stay.

**It's proved** that every code reads back as its dive, and that a replay ends with the original's
presses, view, score and air, at any frame rate and whatever is pressed meanwhile. Any pasted text is
read in the order above, without a panic, and a rival is accepted just when it's a good code at the
same site. Pasted by itself, `?dive=MINE&rival=THEIRS` gives both dives, and a code with one wrong
ASCII character or a missing end is refused. **Only tests** cover whole links, opened or pasted, a
damaged code in a link or a sentence, another edition's code, closing up spaces, and which characters
end the dive's run. They also check that a whole dive scores the same in Chromium as outside it.

### Races

- Try to beat it starts a dive whose *rival* is the whole of the watched dive, which in a race's
  replay is the `dive=` side. It's offered during a replay, in its pause menu and on its results.
  Race your best here races your best, and the plain Dive button has no rival.
- Race again has the same rival. After Race your best here, it has the best as it then stands.
- The rival runs tick for tick with you, and never changes your dive. One gauge has your lead, which
  is labeled "You", or "This dive" in a replay. Another has the rival's score at your depth.
- A green diamond marks the center of the rival's view while that's inside the circle. Once its dive
  has ended, the mark goes, its gauge says how it ended, and its score stays.
- The higher final score wins. If your dive ends first, the rest of the rival's is worked out, which
  can take a second or two. The results then have a chart of both scores.

**It's proved** that the rival is at your depth until it ends, with the view and score of its own
replay, and that the lead is your score less the rival's. A press, a frame, surfacing and skipping
each leave your dive as they would with no rival. No winner is named until both dives have ended, and
the margin counts the rival's whole dive. A replay of the same two dives has the same leads and
margin, at any frame rate. **Only tests** cover which rival each button takes, and that every race
does get a result.

### The picture

- A point that hasn't escaped after 200 steps, plus 60 for each level, is black in both the picture
  and the score. So the very densest coast counts as black, though it isn't strictly in the set, and
  that black draws back at the top of each level. No point is dimmed for taking many steps.
- The picture is made of square *tiles*, which the screen smooths, with a layer for each level. The
  next layer fades in early, and until its level comes it's black by the present level's steps.
- Tiles are asked for ahead of where the view is gliding, so that a slow device has them in time.
  While one is being painted, the level above or open water stands in for it.
- The dive ends before the picture turns into blocks.
- The pictures come back by themselves after the browser's graphics restart, and a paused dive stays
  paused.

**It's proved** that a sample counts as black, and a pixel of a tile or a postcard is pure black, just
as those rules say, and that none is dimmed. A dive goes no deeper than level 40, and down to there no
two rows or columns of a tile or a postcard round to the same number. **Only tests** cover which tiles
are painted and drawn, that rounding during a point's steps makes no blocks, that the other colors are
bright enough, and the formula that stands in for the steps in the set's heart and largest bulb.

### The screens

- The results show the heading, the score, Copy link, the main button and a postcard without
  scrolling, and so too a race's winner and the rival's score. "More below" shows until the rest has
  been scrolled to. The first screen has that sign too, with Dive still in view.
- The gauges, the hints and the Replay label keep clear of the circle, so that they don't hide the
  rival's mark. The hints and the label are below it in a window from 360 to 440 pixels wide that's at
  least 1.45 times as tall, and beside it in one that's 4:3 or wider.
- With forced colors, what's chosen is marked, and the bars and the chart take the theme's own colors,
  so that they're easy to read. The pictures and the sonar keep theirs.

**Only tests** cover these. They try the results in thirteen windows from 320×568 and 568×320 up, the
first screen in five, a race's gauges in four, and the hints across the range of upright phones.

## Limits

- The game has only been tried in Chromium, and in one font. Phones and forced colors were only
  emulated. Stet's pages are experimental.
- A dive needs a real tap, click or key, and a browser that can run Wasm in a worker.
- The page doesn't start at an address with `user:password@` in it.
- A dive that's under way is lost if you close or reload the page. If the saved bests can't be read,
  every site starts again with none.
- Below 30 frames a second, some ticks are never on screen, so there are fewer headings to choose from.
- A request for the picture that hangs and never fails counts as slow. So the dive goes on over blank
  water with no notice, and the postcards and Skip to the end can wait for as long as it hangs.
- Inside another page's frame, the game can't tell that it's zoomed.
- On a short phone, the gauges reach into the top of the circle. In a squarer window than those above,
  or on a phone as small as 320×568, the hints and the Replay label can lie over it. In a very small
  window, a hint or a gauge can cover the pointer.
- Paste one link at a time, since with two, one's dive can meet the other's rival. A race's link that
  an app has escaped keeps its rival only if it's opened. A code that's both split by spaces and
  surrounded by words may be refused.
- An old copy of the page that has no Pointer choice refuses a counterclockwise code as another
  edition's.
- Nothing checks how soft the picture gets on a slow device. The choice of notes is tested, but nobody
  has listened to them.

## Working on the code

    stet prove           # proves the claims
    stet test --scripts  # runs the tests and plays the built site, both of which need Chromium
    stet release         # writes the site to site/dist, which works in any folder

- `site/src/rules` is the game, with no screen or clock. Start at `dive.stet`, and go on to
  `session.stet` and `race.stet`. If a change would make old codes play differently, raise `edition`
  in `replay_code.stet`, and make a new example.
- `site/src/picture` paints the tiles, roughly at first and then finely. It runs as Wasm in workers,
  so a slow device gets a softer picture at the same pace.
- `site/src/page` has the views, and the state is in its `game.stet`. The dive screen's measures are
  in `stage.css`. The page tests share `site/src/helpers.tests`.
- `test/` plays the built site with real workers and frames, with one script for each subject. Each
  case starts in a fresh browser, so you can run one alone by a word from its title:

      stet build
      SITE=site/tmp/site node --test-name-pattern=signed test/results.mjs

`SPEC.md` has no air, sites or rising need for shore. They're this game's reading of "close in", and
its way to end a lost dive while it still has a score.

The page uses Stet's look, icons, dialog, toasts and shortcuts. It leaves out extra/zoomable, since
the game and not the player does the zooming, and extra/data_table, since nothing here is a table.
The chart is plain SVG, since Stet has no part for one.
