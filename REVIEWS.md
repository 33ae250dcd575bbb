# Reviews

## 2027-01-09, of 79b00de

This looked where the review below didn't. Three small bugs were found, all in what's shown, and
each needs a browser setting or an event that's out of the ordinary. No lost work, wrong verdict or
panic was. The bug in the review below is still there.

### The bugs

**1. After the browser's graphics are reset, the fields stay blank until a reload.**

- **Input:** In Chromium with an accelerated canvas, walk right in Hitherby and plant. Restart its
  GPU process, as a driver's reset would, by DevTools' `Browser.crashGpuProcess`. Wait 20 seconds,
  and walk up. With no GPU, start Chromium with `--enable-gpu --use-gl=angle --use-angle=swiftshader
  --enable-unsafe-swiftshader --ignore-gpu-blocklist --enable-gpu-rasterization`.
- **Right answer:** The village, with its R upside down. The browser gave the canvas back, with
  `contextrestored`, and a plain canvas that was added to the same tab went on showing its frames.
- **What it did:** The picture is flat gray, with no field, sign, walker or footprints, and there's
  no notice. The arrows still spend daylight. Going to another village and resizing the window
  didn't bring it back, and a reload did. That was three tries of three, one with reduced motion.

**2. In a high-contrast theme, any score shows as three stars.**

- **Input:** Turn on forced colors, as Windows' contrast themes do (here, by DevTools' emulation).
  In Much Contrary, draw R top-R bottom, R right-R left, and check. Twist the second join, walk
  right six times, sleep, and check again.
- **Right answer:** One star of three, since it took two days and a wrong map. That's what a screen
  reader is told.
- **What it did:** It shows three solid stars of one color, in the light theme and the dark. In a new
  browser, Villages also shows three for each village but the one that you're in.

**3. With large text, a join's cross lies under the next join, and clicking it does nothing.**

- **Input:** Set the browser's font size to 24 pixels ("Very large"), in a window of 1024 by 768. In
  Hitherby, draw R right-F left, R top-F top, R left-F right, R bottom-F bottom. Click the middle of
  join 1's cross.
- **Right answer:** Join 1 is rubbed out. README.md says that one click on its cross undoes a join.
- **What it did:** All four joins stay. The crosses of joins 1 and 3 are partly under the numbers of
  joins 2 and 4, and join 4's is off the paper. In a world of four fields, crosses were covered in a
  window 412 wide too, and with 32-pixel text at 1280 by 800. None was with 16 or 20 pixels.

### For the owner to decide

- **Two worlds of one name can look just alike once they're mapped,** and "Remove" is for good.
  Open `#w5afc9232cc2066c933-46461cd2` and map it with R top-R bottom, R right~R left. Open
  `#w5afd9333cd2066c933-a53e7844` and map it with R top~R bottom, R right-R left. Both entries say
  "Loop", three stars, "It's a Klein bottle." and "1 field". For a screen reader, an entry's button
  has only the world's name, mapped or not, and no description.
- **A reload also drops the steps that are waiting their turn.** In Hitherby, press right, P, up and
  left quickly, and reload during the first stride. Only that crossing is kept. README.md names
  going elsewhere and another tab's save, but not this.
- **In a short window, a clue pushes "Check my map" out of sight.** The rule is only for 1280 by 800,
  but a small laptop has about 1366 by 650. There, in Wits End, a clue that names a crossing runs
  off the foot of the window, and takes the button with it until you scroll.

### What was tried

All of it was on the built site in Chromium.

- 335 whole games, by mouse and keys on a desktop and by touch on a phone, against a model that was
  written apart from the program. They were in the seven villages and in random worlds from the
  board, with all eight surfaces. Following the guide always gave a right map. 252 clues and their
  marks agreed, and so did every score, sum, post's letter and walk that brings you home mirrored.
- The board's sentence after each of 1,768 joins, with changes of size between worlds. 226 drags on
  the map and the board, by finger and by mouse. A name typed with an input method.
- A held Enter or arrow, a capital P, Ctrl and Shift, keys at night and on the guide's switch, and
  15 deeds queued across two nights.
- A list of 500 worlds, and a check after some 250 wrong maps. No click took half a second.
- Pictures of all eight models, dark mode, forced colors, large text, a phone on its side, a window
  of 320 by 200, and a clue with a long name and three notices.

No screen reader, real phone or other browser was at hand.

## 2027-01-09, of 4809d98

One small bug was found. No wrong surface, wrong verdict, false footprint or panic was.

### The bug

**Keys that are pressed in the link's text box walk, and spend daylight.**

- **Input:** In a new browser, open the page at `#w5afc9232cc2066c933-46461cd2` ("Loop"). Press
  "Send this world", which puts the focus in the "Link" box. Press the right arrow key.
- **Right answer:** Still "Day 1 · 6 crossings left". The player is in a text box, where arrows are
  how you read or deselect the text, and the page may have told them to "copy it from here". The
  arrows don't walk when the notebook or the model has the focus, or while a dialog is open.
- **What it did:** "Day 1 · 5 crossings left", with the R mirrored and new footprints, and that's
  saved. The box stays open with the focus, so six presses use up the day. In a meadow with no sign,
  P plants one. Only starting afresh takes any of that back, and it can cost the first day's star.

### For the owner to decide

- **Footprints can say that every lane is walked, while the clue asks for one that isn't.** In
  Hitherby, walk up, up, down, down, right, right, left, left, right, and plant. Draw R right-F left,
  R left-F right, R bottom-F bottom, and R top-F top with a twist, and check. Every lane of both
  fields has footprints, and the clue is "The mistake is on a lane that you haven't yet walked from
  one sign to another". That's true, but the footprints don't show which lanes to walk again.
- **A clue never names a crossing to or from a meadow that had no sign,** even one that plainly
  disagrees. In Hitherby, walk right into the meadow. Draw R right-R left, R top-F top,
  F left-F right, R bottom-F bottom, and check. The clue is the same as above, and doesn't name
  crossing 1. README.md said that it was proved to, and has been corrected.
- **Steps that are waiting their turn are dropped, with no notice, when another tab saves.** In
  Hitherby, press right, P, up and left quickly, and draw a join in a second tab during the first
  stride. Only the first step is taken. It needs two tabs within a few seconds, but the rule is that
  everything you do takes effect.
- **The limits that README.md names are real.** A clue blamed a right join on a map with F turned.
  Two tabs that were scripted to save in the same millisecond lost a join in ten tries of ten, though
  nobody could do that by hand.

### What was tried

All of it was on the built site in Chromium, with real tabs, keys, mouse and touch.

- 32 random worlds of one to four fields, opened as links, against a model that was written apart
  from the program. They had all eight surfaces. The captions, daylight and arrows' descriptions
  agreed at 473 points, and so did the footprints' pixels on 7,972 lanes, near and distant. Each map
  was accepted with its fields renamed, turned and turned over at random, and was named rightly.
- Names with emoji, control characters, invisible characters and markup, through a reload. Odd
  queries, every cut of a link, and a character missing from or added at each place in it.
- Double clicks and taps in windows from 320 to 1920 pixels wide, keys in mid-stride and in dialogs,
  and pictures of a phone at night, in fog and after it.
- Two tabs on the game and the board, Back, and a link that's opened while a question is showing.
- A save that was cut short and then put back, storage that's full or refused, a walk of a year, and
  a save from before footprints.
- An open tab of the release before "Your worlds", rebuilt with today's toolchain. It said that it
  couldn't save, and didn't drop the worlds as README.md warns that it would.
