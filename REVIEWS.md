# Reviews

## 2027-01-09, at 3624822

Two small bugs, both in what's shown. I found no wrong score, wrong replay or panic.

**What I tried.** I played the built site in Chromium, by mouse, keyboard and emulated touch.

- Eight dives to the sea floor, one each way from each site, scored exactly the same in the page as
  outside a browser. A dive on a slowed phone replayed to the same score on a laptop's screen, and
  so did the example in real time. A code with a press on every tick played.
- Thirty pasted texts and addresses: wrapped, escaped, doubled, cut short, and a megabyte long.
- Two tabs, Back, a link opened in the background, double clicks, and storage that was blocked, full
  or spoiled. Requests for the painter that hang.
- A race's results in 196 window sizes, and its hint in 27.

### Bugs

1. **The hint hides the rival's mark on an upright phone.** At 414×628, open `?dive=dY1384015g`,
   choose Try to beat it, and press nothing until depth 416. README.md says that the hint is below
   the circle on an upright phone, unless that's as short as 320×568. Instead it reaches 32 pixels
   into the circle, and covers the green diamond. It reaches 7 pixels in at 393×659. These are the
   sort of sizes that a phone has left once its browser's bars are showing.
2. **In high contrast, the first screen doesn't show what's chosen.** Turn on forced colors (I
   emulated `forced-colors: active`), choose Counterclockwise, and click the picture. The chosen
   direction should be marked, since it's remembered and holds for every dive. Instead Clockwise and
   Counterclockwise look exactly alike, and so do the four sites. The dive does go counterclockwise.

### For the owner to decide

README.md allows each of these, or doesn't say.

- **Two links in one message make a race that never happened.** Paste `mine ?dive=Us136S015Q and the
  race ?dive=IF136S025U5p&rival=pUW36S025U5p`. The first link's dive races the second link's rival,
  and ends "Lost by 219", with no notice.
- **A race's link that an app has escaped loses its rival if it's pasted.**
  `?dive=IF136S025U5p%26rival%3DpUW36S025U5p` is a race when it's opened. Pasted, it plays alone,
  with no notice.
- **A request that hangs leaves no way out but a reload.** With the worker's script hanging, Skip to
  the end still said "Skipping to the end…" after 30 seconds, with no button, and Escape did nothing.
  With the Wasm hanging, a dive ran to its end with no picture and no notice.
- **If nothing can be saved, the notice covers Pause and Mute on a phone.** At 375×667 with storage
  blocked, choose Counterclockwise and dive. Neither button can be tapped until it's dismissed.
- **One unreadable best takes all four with it,** and the page doesn't say so. The old text is kept
  under `logbook.unread`. I could only cause this by editing the storage.
- **A reload loses a dive, even a paused one,** with no warning, though it would have been a best.
- **Some keys do nothing.** Space doesn't steer while Shift is held, M doesn't mute in the pause
  menu, and the P key doesn't pause on a Russian layout.
