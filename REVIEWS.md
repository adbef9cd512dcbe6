# Reviews

## 2027-01-09, at 3624822

Two small bugs, both in what's shown. I found no wrong score, wrong replay or panic.

**What I tried.** I played the built site in Chromium, by mouse, keyboard and emulated touch.

- Eight dives to the sea floor, one each way from each site, scored exactly the same in the page as
  outside a browser. A dive on a slowed phone replayed to the same score on a laptop's screen, and
  so did the example in real time. A code with a press on every tick played.
- Thirty pasted texts and addresses: wrapped, escaped, doubled, cut short, and a megabyte long.
- Two tabs, Back, a link opened in the background, double clicks, and storage that was blocked, full
  or spoiled. Requests for the painter that hang.
- A race's results in 196 window sizes, and its hint in 27.

### Bugs

1. **The hint hides the rival's mark on an upright phone.** At 414×628, open `?dive=dY1384015g`,
   choose Try to beat it, and press nothing until depth 416. README.md says that the hint is below
   the circle on an upright phone, unless that's as short as 320×568. Instead it reaches 32 pixels
   into the circle, and covers the green diamond. It reaches 7 pixels in at 393×659. These are the
   sort of sizes that a phone has left once its browser's bars are showing.
2. **In high contrast, the first screen doesn't show what's chosen.** Turn on forced colors (I
   emulated `forced-colors: active`), choose Counterclockwise, and click the picture. The chosen
   direction should be marked, since it's remembered and holds for every dive. Instead Clockwise and
   Counterclockwise look exactly alike, and so do the four sites. The dive does go counterclockwise.

### For the owner to decide

README.md allows each of these, or doesn't say.

- **Two links in one message make a race that never happened.** Paste `mine ?dive=Us136S015Q and the
  race ?dive=IF136S025U5p&rival=pUW36S025U5p`. The first link's dive races the second link's rival,
  and ends "Lost by 219", with no notice.
- **A race's link that an app has escaped loses its rival if it's pasted.**
  `?dive=IF136S025U5p%26rival%3DpUW36S025U5p` is a race when it's opened. Pasted, it plays alone,
  with no notice.
- **A request that hangs leaves no way out but a reload.** With the worker's script hanging, Skip to
  the end still said "Skipping to the end…" after 30 seconds, with no button, and Escape did nothing.
  With the Wasm hanging, a dive ran to its end with no picture and no notice.
- **If nothing can be saved, the notice covers Pause and Mute on a phone.** At 375×667 with storage
  blocked, choose Counterclockwise and dive. Neither button can be tapped until it's dismissed.
- **One unreadable best takes all four with it,** and the page doesn't say so. The old text is kept
  under `logbook.unread`. I could only cause this by editing the storage.
- **A reload loses a dive, even a paused one,** with no warning, though it would have been a best.
- **Some keys do nothing.** Space doesn't steer while Shift is held, M doesn't mute in the pause
  menu, and the P key doesn't pause on a Russian layout.

## 2027-01-09, second review, at c97850c

Three more bugs, all small. I found no wrong score, wrong replay or lost best. The code hasn't
changed since the review above, so its two bugs are still open.

**What I tried.** I played the built site in Chromium, where the first review hadn't looked. Phones
were only emulated.

- Forty random races, against a model of the rules written in JavaScript. Every gauge that I read
  agreed, and so did 39 results. In the other, the model rounded a position differently, and the
  page agreed with the Stet code outside a browser. Skewing the browser's `Math` changed no score.
- Pinching, two fingers, a long press, turning the phone, large fonts, and screens up to 5120×1440.
- Keys after the focus has strayed, the page inside a frame, odd folder names, and a sign-in page
  served in place of the painter.
- Saved postcards of four dives, leaving the results at once, and a restart of the graphics process.
- Sixty dives in one tab, in which memory leveled off. A dive through dense coast to the sea floor
  on one core, which kept its pace and stayed clear.

### Bugs

1. **A phone that's zoomed in can't be zoomed out during a dive.** At 375×667, pinch the first
   screen to about 1.7 times, as if to read its small print, and tap Dive. The player should get the
   whole circle, or be able to pinch back out, as they can on the first screen and the results.
   Instead the dive stays zoomed in, with half of the circle, the score, the air and Pause off the
   screen. Neither a pinch nor a drag moves it, and each one steers, so trying spoils the dive.
2. **A link with a doubled slash after the host gives an error.** Serve the site with
   `python3 -m http.server`, open `//?dive=IF136S025U5p` there, and choose Try to beat it. The race
   should start as it does with one slash, since the page loads and the replay plays. It does start,
   but with an uncaught SecurityError, and "Something went wrong." stays up through the dive and the
   results. At 375×667 that covers Mute. The friend's code stays in the address, and Copy link
   passes the doubled slash on to the next player. `//games/shore/?dive=…` gives the same error.
3. **The postcards go blank if the browser's graphics process restarts.** Skip the example to its
   end, wait for the postcards, and send DevTools' `Browser.crashGpuProcess`, which stands in for a
   driver's reset. The pictures should come back, as a moving dive's does. Instead, 20 seconds later,
   all five cards are plain blue and the stage is black, with no notice. A paused dive is black too,
   until it's carried on. Save postcards still saves the right picture.

### For the owner to decide

- **In a very small window, the pointer itself goes under the hint or the gauges.** The hint lies
  over its path at 500×500 and 320×454, and the gauges do at 412×380, as in a phone's split screen.
  README.md says only that the hint can lie over the circle.
- **A click with no pointer going down doesn't steer.** Calling `click()` on "Steer toward the
  pointer" does nothing. Some voice and switch controls may press buttons that way. I tried none.
- **With Wasm turned off, the page says "Still trying…",** though trying can't help. No dive can be
  played, and nothing says why. I started Chromium with `--js-flags=--jitless`.
- **The address can name another dive than the one on screen.** Open `?dive=IF136S025U5p`, and then
  choose Dive sites and Watch an example. The address keeps the first code, so the browser's own
  Share would send that dive.
