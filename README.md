# Where the Lanes Rejoin

Walk out of a foggy village, come back turned or mirrored, and work out how the edges of its world
are joined. When your map is right the fog lifts, and the page explains whether you've been walking
on a sphere, a doughnut or something stranger. There are seven villages, and then random parishes of
two to four fields.

- **Walk** with the arrows on the picture or on your keyboard. Each crossing spends daylight. At
  night you sleep (Z), and wake in the village.
- **Plant a sign** (P) in each meadow, since they all look alike. The notebook shows how each letter
  lay when you passed it. Tab to it, and the arrow keys scroll it.
- **Footprints** mark the lanes that you've walked. In fog, a meadow shows them once it has a sign.
- **Join two edges** on the map by clicking both or by dragging, and press Twist if the lane swapped
  your left and right. "Spell out each crossing" tells you what to draw.
- **Check your map.** If it's wrong, you get a clue from your own notebook, which turns to the
  crossing that the clue names and marks it.
- **Make a world,** under Villages, on a board of one to four squares. The board says what surface
  your joins would make. Name it and walk in it, and it's kept under "Your worlds".
- **Send this world** copies a link to one of your worlds or to a parish. Whoever opens it starts
  there, in fog.

Your progress is kept in the browser, for every village, each of your worlds and your latest parish,
and so is the board. The page is written in Stet, whose pages are experimental, and it has only been
tried in Chromium.

    stet run --watch    # serves it at http://127.0.0.1:8080
    stet prove          # proves the claims
    stet test           # runs the tests, which need Node 22.15 or later, and Chromium
    stet test --scripts # also runs the scripts in test/, which need Python 3.10 and a recent Chromium
    stet release        # writes the site to site/dist

## What the owner has settled

These must always hold:

- Everything that the rules let you do takes effect, and is there when you come back, in any place
  and after any length of walk.
- Until your map is right, the picture never tells one unsigned meadow from another.
- You can see every twist that you've drawn.
- Whoever opens your link walks in exactly the world that you sent. A link that's cut short, or has
  one character wrong, never opens a different one.
- However a world arrives, every edge joins exactly one other, and every field can be reached.
- Making, opening or removing a world never costs you work anywhere else, even with two tabs open.
- Footprints never show on a lane that you haven't walked, however its field lies.
- Footprints never change where a lane leads, or what it costs.
- A key that you press in a text box never walks, plants or sleeps.
- No two of your worlds have the same label, and "Remove" forgets just the one that it names.
- The stars that you see are the stars that you've won.

And these are the rules where the brief is silent:

- **Turning a field over counts as turning it.** So Hitherby, which has no twist, can be won with F
  turned over and a twist on every join.
- **The guide, the clues and the lit square go by the printed letters,** since nobody can tell how a
  wrong map was meant. That's a limit: if you've turned or renamed your fields and made a mistake,
  a clue may blame a join that's right in your own terms. A clue that names a crossing says what it
  goes by.
- **No sign is planted while a place's map stands accepted.** Walking and sleeping go on, and the
  signs in a save all stay, however late they were planted.
- **Starting afresh leaves no edge selected.**
- **A new parish replaces a mapped one without asking,** stars and all.
- **A save that can be read is trusted,** even if it was edited.
- **A save that can't be read starts a new game, with a notice** that stays until it's dismissed.
  The old text stays in the browser, and moves to "journey.unread" at the next save, or to
  "journey.unread.2" and so on if that's taken. A tab that already has your game open keeps it, and
  so gives no notice.
- **A world's name is trimmed, and has 1 to 30 Unicode code points.** "Walk in it" waits, and says
  why, until the name is good and the world is whole and in one piece.
- **Choosing fewer squares rubs out just the joins that touch the lost ones.** Nothing that's done
  on the board touches any walk or map.
- **The same name with the same joins and twists is the same world,** and you resume it. Anything
  else is a new entry, even a turned copy, and none replaces a village, your parish or another
  entry. The list names a world's surface only once it has stars.
- **Worlds that share a name are numbered from 1, oldest first,** as in "Loop (2)". A number is
  skipped if it would give another world's very name. The entry, its "Remove" and the question all
  use that label. The numbers close up after a removal, and a name that's alone has none. The map's
  title and the link keep the real name.
- **A screen reader gets each entry's stars and other words,** under Villages, as its description.
- **"Remove" asks first, and then forgets a world, stars and all.** If you were in it, you go to
  Hitherby.
- **Opening a link does what "Walk in it" does,** and a parish arrives as one of your worlds. A
  damaged link changes nothing, and gets a notice that stays until it's dismissed. Either way, what
  follows "#" then leaves the address.
- **A step isn't taken until it reaches the hedge.** Whatever is still waiting its turn is dropped,
  at no cost, if you go elsewhere or reload, or another tab saves.
- **Clues go only by crossings from one sign to another,** so a lane with footprints may need
  walking again.
- **At 1280 by 800, a clue never pushes "Check my map" out of the window.** In a smaller window, you
  may have to scroll to a clue or to "Check my map".
- **A crossing treads two lanes,** the one that you leave by and the one that you come in by, and
  nothing else treads any. A lane looks the same whichever way you walked it, and however often.
- **Footprints belong to the ground.** They turn and mirror with their field, cover no sign or
  building, and show in the distant fields once the fog has lifted. An arrow whose lane shows them
  is described as "Walked already".
- **In fog, a meadow with no sign shows no footprints, and its arrows have no description,** since
  they would tell one unsigned meadow from another. They're kept, and all show once you plant a sign
  there or the fog lifts. Once it has lifted, the arrows are see-through.
- **Footprints last until you start that place afresh.** Each place has its own, a link carries
  none, and an older save shows those of its walk so far.
- **No key walks, plants or sleeps while the focus is in the link's box or its popup.** Once that's
  closed, the keys play again.
- **After the browser's graphics are reset, the fields and the model come back by themselves,** with
  motion on or off. Fog that was down stays down in every frame.
- **A star that you've won is solid, and the rest are hollow,** in every theme. In a high-contrast
  theme, the daylight that's left stands out from what's spent, and the place that you're in can be
  read under Villages.
- **Each "Twist", cross and choice of squares shows whole, on its paper, and takes your click,**
  with the browser's text at 16 to 32 pixels, in windows from 320 pixels wide. You may have to
  scroll down to it.
- Going back to one of your worlds doesn't move it up the list. Until it has stars, its entry gives
  the day and the crossings left.
- A "#" with nothing after it isn't taken for a link, and gets no notice. A second damaged link
  shares the first one's notice, if that still shows.
- After a clue has turned the notebook back, your next step turns it to its end. The mark stays.
- The board is saved by itself, as "board". If that can't be read, the board says so and starts
  again, and the game is kept. A world in the game's save that wouldn't pass as a link makes that
  save unreadable.
- Worlds share a name only if it's the very same text. "Loop" and "loop" aren't numbered, and nor
  are two names that differ only by a character that doesn't show.
- If another tab renumbers your worlds while "Remove" is asking, the question keeps its words, and
  a yes forgets the world that you pressed "Remove" on.
- With the largest text in a very short window, a notice may cover a button until it's dismissed.

## The form of a link

A link is the page's address, "#" and a code, such as `w5afc9232cc2066c933-46461cd2`. That's "Loop",
with R top joined to R bottom, and R right to R left with a twist.

1. Number the edges from 0: the top, right, bottom and left of R, and then of F, G and J.
2. Write one byte for the number of squares. For each edge in order, write one that's twice its
   partner's number, plus 1 if the join is twisted. Then write the name, in UTF-8.
3. XOR byte i, counting from 0, with (157 × i + 91) mod 256. That only hides it from a glance.
4. Write "w", and those bytes in lowercase hex.
5. Add a hyphen, and the CRC-32 (as in gzip) of the text from step 4, as eight lowercase hex digits.

Nothing else is a good link, not even the same in capitals. Later releases have to go on reading
this form, which saves hold too, so a new one needs another first letter.

## The rules, and how they're checked

These are proved, for every world of up to four fields.

**Walking**

- **Every edge of a world joins exactly one other,** which joins it back with the same twist. Every
  field can be reached, wherever you are. For that, the build checks each village, a random parish
  is dealt again until it passes, and a world from the board, a link or a save is checked as it
  arrives.
- **Retracing any walk restores your field, your bearing and your handedness.** A crossing changes
  your handedness just when its join is twisted.
- **Each crossing spends one measure of daylight,** and there's no crossing in the dark. Sleeping at
  night always brings you home with daylight, and nothing else begins a new day.
- **Planting leaves the next letter upright in your field.** A sign never moves, and no field has
  two. However you come back, each side of its letter points at the same hedge as before.
- **Each crossing, planting and sleep that the rules allow is added to your walk,** and takes effect
  in order, however long the walk is.
- **The notebook tells of your real walk,** and each join that's read from it is a true join of the
  world.

**Footprints**

- **The trodden lanes are just those that your crossings left by or came in by.** Planting,
  sleeping and a step that's refused tread none, and rub none out.
- **A lane has footprints just when it's trodden, however its field lies,** except that in fog a
  meadow with no sign has none. It's also proved that a field is never painted with footprints for
  a lane that you haven't walked. That they all show, in the right field and on the right lane of
  the picture, is only tested.
- **A crossing leads to the same place and costs the same,** whatever has been trodden.

**The map**

- **The map that gets checked is the one that you drew.** A join pairs its two edges and frees their
  old partners, rubbing out frees one pair, and nothing else changes. After either, the list of
  joins is just that map's. An edge has at most one partner.
- **A finished map is accepted if and only if** it's the world with its fields renamed, turned or
  turned over. So one that has only joins from the notebook is accepted. Once its squares are
  matched up with the fields in that way, any walk that's traced on it ends where the real one does.
- **A clue names a crossing that disagrees with your map,** read by its printed letters, in the way
  that it says. There's such a clue whenever a crossing from one sign to another disagrees. A
  crossing to or from a meadow that had no sign at the time is never named.
- **An accepted map, its score and its place's signs can't change,** unless you start afresh. The
  score has the days, crossings and wrong maps up to then, and the stars follow from it. Wrong maps
  that differ only by turning or renaming count once. A place's stars are never lost, but a parish
  is forgotten when a new one replaces it, and a world of yours when you remove it.

**The board and links**

- **Joining and rubbing out work on the board as on the map,** and choosing fewer squares rubs out
  just the joins that touch the lost ones.
- **The board finds the true number of loose edges, or that it's in pieces, or the true surface.**
  It gives a world to walk in just when the trimmed name has 1 to 30 code points and the world is
  whole and in one piece. That world has that name and the board's joins.
- **A link's code opens exactly the name and the joins that it was made from,** which are those of
  the parish or world that's sent. It has only ASCII letters, digits and a hyphen.
- **A code that's cut short anywhere, or has any one character replaced by another, opens nothing.**
  A character that's missing from the middle, or added, is only tested.
- **Two worlds share a code and their progress** just when they have the same name, joins and
  twists.

**Your work**

- **What you do takes effect in the place that you're in,** whichever village, parish or world
  that is.
- **What you do in one place never changes another,** even in a tab that has missed another's save.
  If the other tab has gone elsewhere, that one click is dropped, which is only tested.
- **Going elsewhere never loses an unfinished walk or map.** A new parish waits until the last is
  mapped or given up, if you've begun it.
- **Walking in a world of yours lists it first, unless it's listed already,** and changes no other
  entry, nor your parish, nor any place's progress.
- **Removing a world forgets its entry and its progress, and nothing else.** It moves you just if
  you were in it, to Hitherby. Nothing else takes a world off the list.
- **No two of your worlds get the same label,** and no label is the name of a world that's called
  something else. A world goes by its bare name just when no other has it. Which number it gets,
  and that each entry shows its own label, are only tested.
- **The page only starts afresh, gives up a parish or removes a world after you've said yes.** That
  the question names the right place is only tested.

**The surface**

- **The surface's count (its Euler number) is right.** That's posts − joins + fields, where a post
  is a spot at which corners meet. Two corners share one just when walking through hedges brings
  them together.
- **A world is called one-sided if and only if some walk brings you home mirrored,** and the walk
  that's offered does so.
- **Every world that's in one piece is named as the one surface with its count and its number of
  sides.** Naming can't panic, and the page never tries to name a map that's in pieces.

**The fog**

- **In fog, a meadow with no sign is painted with no sheep, haystack, tree or footprint,** at any
  point of a stride. That the rest of the picture gives nothing away, and that the fog is down when
  it should be, are only tested.

**What the proofs leave out**

They're about the game's rules. Of the page itself, they cover only the three things said above:
asking before work is cleared, and what's never painted on an unwalked lane or in a foggy meadow.
They don't cover the rest of what's drawn or worded, saving and loading, or that a click or a key
reaches the right rule in the right place.

Apart from naming a surface, they say nothing of a call that panics or never ends. That a count and
a number of sides settle a surface is the textbook's theorem, and is taken on trust.

These are only tested:

- **A sign is painted as the caption and the notebook say.** Tests read the canvas back, for all
  four letters in all eight facings.
- **In fog, a meadow with no sign gives away neither which one it is nor how it lies.** Tests
  compare 221 pixels, for three meadows in all eight facings. In mid-stride they compare 26 or 34,
  in three frames of each step any way from one such meadow to another, and of a step each way to
  and from the village or a sign.
- **Footprints are painted on their lanes, and the arrows' descriptions agree.** Tests read the
  canvas back in all eight facings, in distant fields, at night on a phone, and after a reload, a
  fresh start, a link and an older save. That they keep clear of signs and buildings, and show
  through the arrows, was only looked at.
- **Each twist's mark shows whole, on its own thread.** The marks are painted over everything else.
  Each has a place kept for it, and only leaves it for a free one. A test tries every two threads
  that can share a map, and their kept places never meet. The rest is tested on random maps. Where
  an alley is crowded, another thread may pass under a mark.
- **The fog stays down, and the surface unnamed, until the map is right.**
- **The pictures come back after a reset.** Scripts crash Chromium's GPU process four times in a row,
  and look at the screen after each, and at the fog in every frame.
- **The stars show the score by their shape.** A script reads each score from the screen's pixels,
  in the usual theme and in Chromium's two emulated high-contrast ones. It reads the daylight's
  measures, the entries' words and the guide's rings in the same way.
- **Large text covers no "Twist", cross or choice of squares.** Scripts try a full map and a full
  board at six sizes of text in 15 windows, with a mouse and a touch screen, and beside a clue and a
  notice.
- **No key plays in a text box, a popup or a dialog.** A test tries every key in each of them.
- That each control reaches its rule, and that what it did is there after a reload, in every village
  and each size of parish, and after a walk of a year. That a parish's number always deals the same
  world.
- That the board's controls reach their rules and leave the game alone, that the board and your
  worlds are there after a reload, and that a tab which is behind loses none of another's work.
- That Chromium describes each entry under Villages by all that it shows. No real screen reader has
  been tried.
- That a code gets into the link and out of the address, that a damaged one gets its notice, and
  that the form above is the one that's used. That the link shows when copying is refused was only
  tried by hand.
- That a clue's crossing is marked and in sight, and that "Check my map" stays in the window. If a
  long name, a notice or large text leaves too little room, the clue covers some joins until you
  scroll.
- That a save which can't be read gets its notice, and that a fresh start leaves nothing selected.
- That an accepted map has the world's surface and as many posts, and that each surface has its
  textbook title.
- That the advice can always be followed, that the keyboard can scroll the notebook and turn the
  model, and that nothing covers an arrow or a sign, in windows from 320 pixels wide.
- The wording of the guide and the clues, the lines of sight, the paper map's picture and the
  controls. The model shows the kind of surface, and its patchwork isn't your own fields.

Two things are beyond these checks. A browser has no lock on its storage, so of two saves from
different tabs within a few milliseconds, one may be lost. And a tab that's still running a release
from before "Your worlds" doesn't know of them, and drops them if it saves.

## The code

The page is all in site/src.

| | |
|-|-|
| rules/ | The rules and their claims, with no vars or views. Read facing, chart and world first |
| rules/proofs/ | The longer lemmas. naming.stet says why every connected world has a name |
| game.stet | The state. It saves what the player has done, and the rest is rebuilt by the rules |
| workshop.stet | The board, which draws with paper/'s views |
| sharing.stet | Sending and opening links. Their form is in rules/link.stet |
| scene/ | The canvas: the ground, the footprints, the buildings, the fog and the lines of sight |
| paper/ | The map, its threads and their twists, and the explanation |
| model/ | The model of the surface |

The scripts in test/ drive Chromium themselves, for what Stet's page tests can't set up.

The page uses Stet's look, dialogs, popover, toasts, shortcuts and icons. It leaves extra/undo, since
walking back has to cost daylight, and a join is undone by one click on its cross.
