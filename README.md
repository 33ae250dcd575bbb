# Where the Lanes Rejoin

This is a puzzle about the shape of a world, played on a web page. You walk out of a foggy village,
come back turned or mirrored, and work out how the edges of its few square fields are joined. When
your map is right the fog lifts, and the page explains whether you've been walking on a sphere, a
doughnut or something stranger. You don't need to know any mathematics.

There are seven villages, and then random parishes of two to four fields. You can also make a world
of your own under "Villages", and send it to a friend as a link. Your browser keeps your progress in
every village, in each of your worlds and in your latest parish.

## Map your first village

You need Stet, and Node 22.15 or later. Stet's pages are experimental, and this one has only been
tried in Chromium. Run this in the project's folder, and open http://127.0.0.1:8080.

    stet run --watch

You start in Hitherby, with "Day 1 · 9 crossings left". Under the picture, the page says "The
village. The R is upright." Your map has a square for each field, with a dot on each edge. An edge
is named by its square's letter, so "R right" is the dot on the right of the square with the R.

1. Press the right arrow key. The page says "A meadow with no sign."
2. Press P to plant a sign, since all meadows look alike. It says "A meadow. The F is upright." and
   "You left R by its right edge and came into F by its left. Join those two on your map." Click R
   right and then F left, which are both lit up.
3. Press the right arrow key again. You're already home, at "The village. The R is upright." It says
   "You left F by its right edge and came into R by its left." Click F right and then R left.
4. Press the up arrow key. Now it's "A meadow. The F is upside down." and "You left R by its top
   edge and came into F by its top." Click R top and then F top.
5. Press the up arrow key again. It says "You left F by its bottom edge and came into R by its
   bottom." Click F bottom and then R bottom, and it says "Every edge has a partner."
6. Click "Check my map". The fog lifts, and the page says "You've been walking on a sphere", because
   "4 posts − 4 joins + 2 fields = 2". You win three stars, for "4 crossings in one day, right first
   time".

Click "On to Much Contrary" for a lane that brings you home mirrored, and press "Twist" on its join.
You can also walk by the arrows on the picture, and join two dots by dragging. If night falls, press
Z to sleep, and you'll wake in the village. If a map is wrong, you get a clue from your notebook,
which shows how each letter lay as you passed it. "Spell out each crossing" turns the guide on or
off, and "How to play" has the rest.

## The rules, and how they're checked

[SPEC.md](SPEC.md) is the owner's brief, and these are the rules that the owner has settled beside
it. **Those in bold must always hold.**

What's called proved holds for every world of up to four fields. The proofs are about the game's
rules, and only cover the page itself where that's said below. So its words and pictures, saving and
loading, and that a click or a key reaches the right rule are only tested. Apart from naming a
surface, the proofs say nothing of a call that panics or never ends.

### Walking

- **Everything that the rules let you do takes effect, and is there when you come back, in any place
  and after any length of walk.** A step isn't taken until it reaches the hedge. Whatever is still
  waiting its turn is dropped, at no cost, if you go elsewhere or reload, or another tab saves.
- **However a world arrives, every edge joins exactly one other, and every field can be reached.**
- **A key that you press in a text box never walks, plants or sleeps.** Nor does one in a dialog or
  in the link's popup, and the keys play again once that's closed.
- No sign is planted while a place's map stands accepted. The signs in a save all stay, however late
  they were planted.

It's proved that every edge has one partner, with the same twist at both ends, and that every field
can be reached. For that, each world is checked as it's built, dealt or read. Retracing any walk
restores your field, bearing and handedness, and a crossing mirrors you just when its join is
twisted. Each crossing spends one measure of daylight, and there's none in the dark. Only sleeping
at night begins a new day, and it brings you home. A sign is planted upright, has its field to
itself, and never moves or turns. Each crossing, planting and sleep that's allowed takes effect in
order, in the place that you're in. The notebook tells of that real walk, and each join that's read
from it is a true one.

The keys are only tested. So is that a sign is painted as the caption and the notebook say, that the
advice can always be followed, and that a parish's number always deals the same world.

### Fog and footprints

- **Until your map is right, the picture never tells one unsigned meadow from another.** So such a
  meadow's footprints are hidden until you plant a sign there or the fog lifts.
- **Footprints never show on a lane that you haven't walked, however its field lies.** A crossing
  treads the lane that you leave by and the one that you come in by, and nothing else treads any. A
  lane looks the same whichever way you walked it, and however often.
- **Footprints never change where a lane leads, or what it costs.**
- They turn and mirror with their field, and cover no sign or building. An arrow whose lane shows
  them is described as "Walked already". Once the fog has lifted, they show in the distant fields,
  and the arrows are see-through.
- They last until you start that place afresh. Each place has its own, a link carries none, and an
  older save shows those of its walk so far.

It's proved that a lane has footprints just when you've walked it and the fog doesn't hide them, and
that they never change a crossing. Of the picture, it's proved that none are painted for an unwalked
lane, and that in fog an unsigned meadow gets no sheep, haystack, tree or footprint.

It's only tested that they show in the right place, that the rest of the picture gives nothing away,
and that the fog stays down and the surface unnamed until the map is right. That they keep clear of
signs and buildings, and show through the arrows, was only looked at.

### The map and its clues

- **You can see every twist that you've drawn.** Where it's crowded, another thread may pass under a
  twist's mark.
- Turning a field over counts as turning it. So Hitherby, which has no twist, can be won with F
  turned over and a twist on every join.
- The guide, the clues and the lit square go by the printed letters, and a clue that names a
  crossing says so. If you've turned or renamed your fields and made a mistake, it may blame a join
  that's right in your own terms.
- Clues go only by crossings from one sign to another, so a lane with footprints may need walking
  again. The notebook turns to the crossing that a clue names, and marks it. Your next step turns it
  back to its end, and the mark stays.
- You win a star for a true map, one for the first day, and one for being right the first time.
  Wrong maps that differ only by turning or renaming count once. Starting afresh keeps your stars,
  and leaves no edge selected.

It's proved that the map which gets checked is the one that you drew: a join pairs two edges and
frees their old partners, rubbing out frees one pair, and nothing else changes. A finished map is
accepted just when it's the world with its fields renamed, turned or turned over, and any walk on it
then ends where the real one does. One that has only joins from the notebook is always accepted. If
a crossing between two signs disagrees with your map, the clue names one that does, and says truly
how. The score has the days, crossings and wrong maps up to then, and the stars follow from it. An
accepted map, its score and its signs can't change unless you start afresh, and a place that's kept
never loses a star.

The twists' marks are only tested, and so is the mark in the notebook.

### The surface

It's proved that the count of posts − joins + fields is right, where a post is a spot at which
corners meet. A world is called one-sided just when some walk brings you home mirrored, and the walk
that's offered does so. Every world that's in one piece is named as the one surface with its count
and its number of sides. Naming can't panic, and is never tried on a map that's in pieces.

That those two numbers settle a surface is the textbook's theorem, and is taken on trust. It's only
tested that each surface has its textbook title, and that an accepted map has the world's surface
and as many posts. The model shows the kind of surface, and its patchwork isn't your own fields.

### Your worlds

- **No two of your worlds have the same label, and "Remove" forgets just the one that it names.**
  Worlds that share a name are numbered from 1, oldest first, as in "Loop (2)". A number is skipped
  if it would give another world's name, and the numbers close up after a removal. Only the very
  same text counts as one name, so "Loop" and "loop" aren't numbered, and nor are names that differ
  by a character that doesn't show. The map's title and the link use the name without its number.
- "Remove" asks first, by that label, and then forgets the world, stars and all. That's the world
  that you pressed it on, even if another tab renumbers them meanwhile. If you were in it, you go to
  Hitherby.
- The board has one to four squares, and choosing fewer rubs out just the joins that touch the lost
  ones. Nothing that's done on it touches any walk or map.
- A name is trimmed, and has 1 to 30 Unicode code points. "Walk in it" waits, and says why, until
  the name is good and the world is whole and in one piece.
- The same name with the same joins and twists is the same world, which you resume, and which keeps
  its place in the list. Anything else goes first as a new entry, even a turned copy, and replaces
  nothing. An entry gives the day and the crossings left until it has stars, and then its surface.

It's proved that joining and rubbing out work on the board as on the map, and what fewer squares rub
out. The board finds the true number of loose edges, or that it's in pieces, or the true surface,
and it offers a world with your name and joins just when those are good. Two worlds share their
progress just when they're the same. A new one is listed first and replaces nothing. Only removing
takes one off the list, and that forgets nothing else. No two labels are the same, none is the name
of a world that's called something else, and a world goes by its bare name just when no other has it.

It's only tested which number a world gets, that each entry shows its own label, and that the board
leaves the game alone.

### Links

- **Whoever opens your link walks in exactly the world that you sent. A link that's cut short, or
  has one character wrong, never opens a different one.**
- "Send this world" copies a link to one of your worlds or to a parish. Opening it does what "Walk
  in it" does, so a parish arrives as one of your worlds.
- A damaged link changes nothing, and gets a notice that stays until it's dismissed. A second one
  shares that notice, and a "#" with nothing after it gets none. Whole or damaged, what follows "#"
  then leaves the address.

A link is the page's address, "#" and a code, such as `w5afc9232cc2066c933-46461cd2`. That's "Loop",
with R top joined to R bottom, and R right to R left with a twist. A code is made like this:

1. Number the edges from 0: the top, right, bottom and left of R, and then of F, G and J.
2. Write one byte for the number of squares. For each edge in order, write one that's twice its
   partner's number, plus 1 if the join is twisted. Then write the name, in UTF-8.
3. XOR byte i, counting from 0, with (157 × i + 91) mod 256. That only hides it from a glance.
4. Write "w", and those bytes in lowercase hex.
5. Add a hyphen, and the CRC-32 (as in gzip) of the text from step 4, as eight lowercase hex digits.

Nothing else is a good link, not even the same in capitals. Later releases have to go on reading
this form, which saves hold too, so a new one needs another first letter.

It's proved that a code opens exactly the name and the joins of the place that was sent, and has
only ASCII letters, digits and a hyphen. One that's cut short, or has any one character replaced,
opens nothing.

A character that's missing from the middle, or added, is only tested. So are the form above, the
notice, and getting a code into the link and out of the address. That the link shows when copying is
refused was only tried by hand.

### Keeping your work

- **Making, opening or removing a world never costs you work anywhere else, even with two tabs
  open.** A tab that has missed another's move to a different place drops one click. A browser has
  no lock on its storage, so of two saves from different tabs within a few milliseconds, one may be
  lost.
- A new parish replaces a mapped one without asking, stars and all. If you've begun the last one and
  haven't mapped it, you're asked to give it up first.
- A save that can be read is trusted, even if it was edited.
- A save that can't be read starts a new game, with a notice that stays until it's dismissed. That
  includes one with a world that wouldn't pass as a link. At the next save, the old text moves to
  "journey.unread", or to "journey.unread.2" and so on if that's taken. A tab that already has your
  game open keeps it, and so gives no notice.
- The board is saved by itself, as "board". If that can't be read, the board says so and starts
  again, and the game is kept.
- A release from before "Your worlds" doesn't know of them. A tab of it that was left open says that
  it can't save, and drops nothing. But if it's loaded after a newer release, as after a rollback,
  its first save drops the list, or starts a new game if you were in one of those worlds. The old
  text is then kept as "journey.replaced" or "journey.unread".

It's proved that what you do in one place never changes another, even in a tab that's behind, and
that going elsewhere never loses an unfinished walk or map. Of the page, it's proved that it only
starts afresh, gives up a parish or removes a world after you've said yes.

Reloads, unreadable saves and two real tabs are only tested, and so is that a question names the
right place. The older release was only tried by hand.

### What you see

- **The stars that you see are the stars that you've won.** Those are solid and the rest are hollow,
  in every theme.
- In a high-contrast theme, the daylight that's left stands out from what's spent, and the place
  that you're in can be read under Villages. A screen reader gets each entry's stars and other words
  there as its description.
- Each "Twist", cross and choice of squares shows whole, on its paper, and takes your click, with
  the browser's text at 16 to 32 pixels, in windows from 320 pixels wide. You may have to scroll
  down to it. With the largest text in a very short window, a notice may cover a button until it's
  dismissed.
- At 1280 by 800, a clue never pushes "Check my map" out of the window, though beside a long name, a
  notice or large text it may cover some joins until you scroll. In a smaller window, you may have
  to scroll to the clue or the button.
- After the browser's graphics are reset, the fields and the model come back by themselves, with
  motion on or off. Fog that was down stays down in every frame.

All of that is only tested. So is that nothing covers an arrow or a sign, and that you can Tab to
the notebook or the model and move it with the arrow keys. No real screen reader or contrast theme
has been tried.

## Working on the code

    stet prove          # proves the claims
    stet test           # runs the tests, which need Chromium
    stet test --scripts # also runs the scripts in test/, which need Python 3.10 and a recent Chromium
    stet release        # writes the site to site/dist

The page is all in site/src, and begins in app.stet.

| Where | What it holds |
|-|-|
| rules/ | The rules and their claims, with no vars or views. Read facing, chart and world first |
| rules/proofs/ | The longer lemmas. naming.stet says why every connected world has a name |
| game.stet | The game's state. It saves what the player has done, and the rules rebuild the rest |
| dialogs.stet | Which of Villages (atlas.stet), the board (workshop.stet) and the help is open |
| travel.stet, sharing.stet | Going to another place, and sending and opening links |
| paper/ | The map and what checking it found. The board shares its drawing, joins and reasons |
| scene/, model/ | The fields and the model of the surface, whose canvases painting.stet keeps painted |

A test goes beside the file that it's about, unless its rule runs through several. Then it goes in
the first of these that fits: footprints.tests, saving.tests for reloads and for old or unreadable
saves, two_tabs.tests, fresh_start.tests, walking.tests, or app.tests for a whole game.
Before you write a helper, look in helpers.tests and rules/samples.tests. The scripts in test/ drive
Chromium themselves, for large text, high contrast, a screen reader's words and a graphics reset.

The page uses Stet's look, dialogs, popover, toasts, shortcuts and icons. It leaves extra/undo, since
walking back has to cost daylight, and a join is undone by one click on its cross.
