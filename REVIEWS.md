# Reviews

## 2027-01-09, of 4809d98

One small bug was found. No wrong surface, wrong verdict, false footprint or panic was.

### The bug

**Keys that are pressed in the link's text box walk, and spend daylight.**

- **Input:** In a new browser, open the page at `#w5afc9232cc2066c933-46461cd2` ("Loop"). Press
  "Send this world", which puts the focus in the "Link" box. Press the right arrow key.
- **Right answer:** Still "Day 1 · 6 crossings left". The player is in a text box, where arrows are
  how you read or deselect the text, and the page may have told them to "copy it from here". The
  arrows don't walk when the notebook or the model has the focus, or while a dialog is open.
- **What it did:** "Day 1 · 5 crossings left", with the R mirrored and new footprints, and that's
  saved. The box stays open with the focus, so six presses use up the day. In a meadow with no sign,
  P plants one. Only starting afresh takes any of that back, and it can cost the first day's star.

### For the owner to decide

- **Footprints can say that every lane is walked, while the clue asks for one that isn't.** In
  Hitherby, walk up, up, down, down, right, right, left, left, right, and plant. Draw R right-F left,
  R left-F right, R bottom-F bottom, and R top-F top with a twist, and check. Every lane of both
  fields has footprints, and the clue is "The mistake is on a lane that you haven't yet walked from
  one sign to another". That's true, but the footprints don't show which lanes to walk again.
- **A clue never names a crossing to or from a meadow that had no sign,** even one that plainly
  disagrees. In Hitherby, walk right into the meadow. Draw R right-R left, R top-F top,
  F left-F right, R bottom-F bottom, and check. The clue is the same as above, and doesn't name
  crossing 1. README.md said that it was proved to, and has been corrected.
- **Steps that are waiting their turn are dropped, with no notice, when another tab saves.** In
  Hitherby, press right, P, up and left quickly, and draw a join in a second tab during the first
  stride. Only the first step is taken. It needs two tabs within a few seconds, but the rule is that
  everything you do takes effect.
- **The limits that README.md names are real.** A clue blamed a right join on a map with F turned.
  Two tabs that were scripted to save in the same millisecond lost a join in ten tries of ten, though
  nobody could do that by hand.

### What was tried

All of it was on the built site in Chromium, with real tabs, keys, mouse and touch.

- 32 random worlds of one to four fields, opened as links, against a model that was written apart
  from the program. They had all eight surfaces. The captions, daylight and arrows' descriptions
  agreed at 473 points, and so did the footprints' pixels on 7,972 lanes, near and distant. Each map
  was accepted with its fields renamed, turned and turned over at random, and was named rightly.
- Names with emoji, control characters, invisible characters and markup, through a reload. Odd
  queries, every cut of a link, and a character missing from or added at each place in it.
- Double clicks and taps in windows from 320 to 1920 pixels wide, keys in mid-stride and in dialogs,
  and pictures of a phone at night, in fog and after it.
- Two tabs on the game and the board, Back, and a link that's opened while a question is showing.
- A save that was cut short and then put back, storage that's full or refused, a walk of a year, and
  a save from before footprints.
- An open tab of the release before "Your worlds", rebuilt with today's toolchain. It said that it
  couldn't save, and didn't drop the worlds as README.md warns that it would.
