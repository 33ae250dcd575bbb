# Where the Lanes Rejoin

Walk out of a foggy village, come back turned or mirrored, and work out how the edges of its world
are joined. When your map is right the fog lifts, and the page explains whether you've been walking
on a sphere, a doughnut or something stranger. There are seven villages, and then random parishes of
two to four fields.

- **Walk** with the arrows on the picture or on your keyboard. Each crossing spends daylight. At
  night you sleep (Z), and wake in the village.
- **Plant a sign** (P) in each meadow, since they all look alike. The notebook shows how each letter
  lay when you passed it.
- **Join two edges** on the map by clicking both or by dragging, and press Twist if the lane swapped
  your left and right. "Spell out each crossing" tells you what to draw.
- **Check your map.** If it's wrong, you get a clue from your own notebook.

Your progress is kept in the browser. The page is written in Stet, whose pages are experimental, and
it has only been tried in Chromium.

    stet run --watch    # serves it at http://127.0.0.1:8080
    stet prove          # proves the claims
    stet test           # runs the tests, which need Node 22.15 or later, and Chromium
    stet release        # writes the site to site/dist

## A question about the brief

The brief says that maps which differ only by turning or renaming fields are the same. Here,
**turning a field over counts as turning it.** Someone who first meets an empty meadow through a
twist can't tell, and plants their sign back to front. Their map then has its twists in other
places, but no walk could show it to be wrong, so it's accepted.

## The rules, and how they're checked

These are proved, for every world of up to four fields:

- **Every edge of a world joins exactly one other,** which joins it back with the same twist. On
  your map, an edge has at most one partner.
- **Retracing any walk restores your field, your bearing and your handedness.** A crossing changes
  your handedness just when its join is twisted.
- **A finished map is accepted if and only if** it's the world with its fields renamed, turned or
  turned over. Any walk that's traced on such a map ends where the real one does.
- **Each crossing spends one measure of daylight,** and there's no crossing in the dark. Sleeping at
  night always brings you home with daylight. A sign never moves, and no field has two.
- **If a world is called two-sided, no walk brings you home mirrored.**
- **No two of the page's surfaces have the same count and the same number of sides.** The name is
  looked up by those two facts, which are worked out from the world's joins.

These are only tested:

- That the count (the Euler number) is right, that a one-sided world has a walk that mirrors you, and that every
  connected world has a name. They're compared with what walking finds, in every connected world of
  two fields and in random ones of one to four. The names are compared with textbook examples.
- That every field of a village can be reached, and that someone who maps what they see is accepted.
- The guide, the clues, the stars and saving.
- What the page draws, and its controls. Tests read back the words, the map and some pixels of each
  canvas. The model shows the kind of surface, and its patchwork isn't your own fields.

## The code

It's all in site/src.

| | |
|-|-|
| rules/ | The rules and their claims, with no vars or views. Read facing, chart and world first |
| game.stet | The state. It saves what the player has done, and the rest is rebuilt by the rules |
| scene/ | The canvas: the ground, the buildings, the fog and the lines of sight |
| paper/ | The map, its threads, and the explanation |
| model/ | The model of the surface |

The page uses Stet's look, dialogs, shortcuts and icons. It leaves extra/undo, since walking back
has to cost daylight, and a join is undone by one click on its cross.
