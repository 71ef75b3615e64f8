# One Long Silk Thread

Raise silkworms on colored feeds, build them twig corners to spin in, and unwind each cocoon into a
striped skein that records what it ate and how it moved. Then weave the skeins into cloth.

It's a web page on a 2D canvas, written in Stet. Stet's pages are experimental, and this one has
been tried only in Chromium.

    stet run --watch       # serves it at http://127.0.0.1:8080, with Node 22.15 or later
    stet test --scripts    # the page's tests need Chromium, and the scripts need Python too
    stet prove

## How to use it

- **Feed.** Choose a color, and then tap a leaf, drag one to a silkworm, or tap the silkworm. Its
  tag will do as well. Each of its fifteen leaves becomes a stripe. The tree has 24, so you have to
  share them out.
- **Build.** Drag on the blue cloth to cross twigs, or put up a ready-made corner. Tap a twig to
  take it down.
- **Unwind.** Once the moth has left, tap its cocoon or its tag, and turn the reel. The skein goes
  on your shelf, and you can save a picture of it. The moth's egg is on the tray, ready to hatch.
- **Weave.** Open the loom from the shelf. Choose a piece, a weave, and a list of skeins for each of
  warp and weft, and set it up. Throw the shuttle by dragging across the loom, with its button, or
  with the left and right arrow keys. The last row puts the cloth on the shelf.
- **Clear.** Used-up skeins can be cleared away, with the button beside "Open the loom". Your cloths
  stay just as they are.

Buttons do all of that too, apart from placing or taking down a single twig. The room is saved in
the browser, and waits while its tab is hidden or you're at the loom or any other close-up.

## Limits

- Changing windows may take back the running since the last save. That's up to two seconds, which at
  Brisk is six of the room's.
- Rarely, something that you do in one window is taken back while another is winding by itself.
  Otherwise, changing windows takes back nothing that you did, unless that window has said that it
  isn't saving.
- On a short screen, you have to scroll to see the whole reel, or a field that had the focus as the
  screen shrank.
- The feeds and the meals lose their colors in high contrast.
- A believable edit of a save by hand, such as an eight of 40 m, is taken as it comes. So are the
  colors of finished silk, its shape, the number of twigs, whether a cocoon's anchors are on any,
  and whether a cloth agrees with its skeins.
- The keyboard has only ready-made corners, which give all three shapes. It takes a pointer to
  choose where a corner goes, to add or take down one twig, and to see the name of a meal's feed.
- The room is in the browser's ordinary storage. A browser that's killed can lose its last minute of
  saves. Clearing storage loses the room, unless a window that stayed open saves it again first.
- With some 5,000 skeins, or half as many that have all been woven, storage can't hold both a
  damaged save and its rescued room. They're then rescued afresh on each visit, and the page says
  that it isn't saving. A room that's open can't be saved over the damage either, and says the same.
  On a shelf that large, a window that has been open since before there was a loom can lose the
  cloths too.

## The rules that it keeps

The proofs are about what each action, and each tick of time, does to the room. A tick is a tenth of
a second at Gentle. No proof covers the drawings, the controls, the clock, saving and loading, or
sharing the room between windows, and none rules out a crash.

The proofs that cocoons have their anchors, and that weaving and clearing lose no meter of silk,
start from a new room. A save isn't checked for those, so an edit by hand can break them. A rescue
from a damaged save can lose a cloth's meters too.

**The unwound thread is the thread that was spun.** It's proved that:

- The strand has the colors of the silkworm's meals in the order that they were served, with
  fourteen figure eights to a meal.
- Each eight is as long as its family's pattern says, with a meter more in a flat corner and a meter
  less from a lean meal. A meal is lean just when the silkworm had waited 250 ticks or more for it.
- Time passing, a tangle and the moth's leaving change no thread that has been spun, and the cocoon
  that a moth leaves is whole.
- Unwinding draws off just the eights that were asked for, and leaves every other cocoon as it was.
  Partway through, the reel and the cocoon have the whole strand between them.
- A skein has its cocoon's length, and the same color at every meter. A cocoon only goes by becoming
  its skein, and a skein never changes.
- No two cocoons or skeins have the same name, so a name finds the right one.

**A cocoon becomes a double just when its silk shares a corner with another's.** It's proved that
both become doubles in the tick of the later one's first eight, even if the other is partly unwound.
Until then each is a sheet if its corner is flat, and otherwise round. No other tick changes a
shape, and nor does unwinding, so a double stays one when its partner has gone. Telling whether a
corner is flat, for a shape or for an eight's length, is only tested.

**A caterpillar spins only after its final molt.** It's proved that none looks for a corner or has a
cocoon until it has molted four times and eaten all fifteen leaves. The molts come after its first,
third, sixth and tenth leaves, and it sleeps for 40 ticks in each. It spins only once it has
climbed to its corner. How long a leaf takes to eat is only tested, and so is that a fed silkworm
does get to the end, in rooms that are played at random.

**It chooses the nearest corner with enough anchors.** It's proved that:

- In each tick, a caterpillar that's ready takes the nearest corner with three anchors to spare,
  after those that chose before it in that tick. It waits only if there's none.
- Every corner that's in use is among those that are found, with its cocoons counted rightly.
- A corner holds at most two cocoons, and has three separate anchors for each.
- No cocoon ever loses an anchor. Taking a twig down is refused just when one of a cocoon's anchors
  is on it, and "Clear spare twigs" leaves just those twigs.

Crossings that are close together count as one corner, which may not be at the nearest of them.
Finding where twigs cross, and where they meet a corner's ring, is only tested, against slower and
plainer geometry. So is the rule that a crossing with too few anchors doesn't hide a better one, and
so is when a new twig or a ready-made corner is accepted.

**Eaten leaves are gone from the tree until it regrows.** It's proved that serving a leaf takes just
that one off the tree, that a bare stalk can't be picked, and that it stays bare for 700 ticks,
whatever else is done in the room. The leaves picked always equal the leaves served.

**No meter is woven twice, and none goes missing.** It's proved that:

- No meter of a skein is in two cloths, in a cloth and on the loom, or twice in one piece.
- Each meter is either still in its skein, on the loom or in a cloth, whatever is done in the room.
- The warp and then the weft take their silk down their lists, each skein from its first unused
  meter, with just the colors that it has at those meters.
- Setting up puts the previewed piece on the loom. It's refused just when the loom is in use, or the
  warp or the weft hasn't its 300, 720 or 1,800 m.
- Throwing the shuttle adds just the rows that were asked for, and the last makes that same piece a
  cloth with the next number of its kind. Unpicking empties the loom, which frees its silk.
- Weaving changes nothing in the room but the loom, and a finished cloth never changes.
- What's left of a skein is what lies beyond the last meter that any piece has taken.

Where each meter lies in the cloth, and which thread is on top, is only tested, at every crossing of
every piece and weave. So are a skein's list of what went where, and the lists in a plan.

**Clearing costs no silk, and changes no cloth.** It's proved that:

- Of the skeins that you agree to clear, it takes just those with 0 m left and no silk on the loom.
  The others keep their order, and the tree, the tray, the frame, the loom and the cloths stay as
  they were.
- Every meter of a skein that it takes is in a finished cloth.
- Nothing else that's done in the room takes a skein off the shelf, or puts a cleared one back.

That it asks first, and which skeins the button counts, are only tested. So is that a skein stays
cleared after a reload, in another window, or when a damaged save is found. If a rescue loses a
cloth, the silk that it had from cleared skeins is lost for good.

**Doing one thing changes nothing else.** It's proved that hatching changes only that egg, feeding
only that stalk and that silkworm, and putting up or taking down twigs only the frame. Whatever is
refused changes nothing.

**A saved room is read only if it keeps the rules.** This is checked each time that one is read. A
save counts as damaged if:

- Its leaves or its molts don't add up, silk that's still with its spinner doesn't match the meals,
  a finished cocoon isn't whole, or a corner holds too many.
- Two things have the same name, or a cleared skein's name is on the shelf or still to come.
- A piece has the wrong length of silk, or silk that's still to be unwound, or a meter is woven
  twice.
- Its text has a piece that can't be read as part of the room.
- A position is outside the room, or a number is too large. The limit is a billion for a thread's
  length, a generation or a cloth's number, and 10^15 for a timer or a count of saves.

That play makes no damaged save, and that saving and reading back loses nothing, are only tested,
with random rooms and one that an earlier version saved.

**Damage elsewhere in a save never costs a skein or a cloth that can be read.** They're read one by
one, and rescued into a new room. Everything else starts afresh, so even finished cocoons are lost.
The rule has two exceptions:

- If the save is no longer JSON, as when it's cut short, nothing can be read.
- If damage gives two skeins the same name, or two cloths the same name or meter, only the first is
  kept, even if it's the damaged one.

Given the skeins, the cloths and the cleared names that were read, it's proved that:

- The new room has those skeins and cloths, unchanged and in order, apart from cleared skeins and
  those repeats.
- It has a full tree, a bare frame, an empty loom and five eggs. Each egg is one generation after
  the highest of its family that those skeins and cloths name.
- It keeps the rules on leaves, molts, names and corners.

Reading them from the damaged text is only tested, and so is the rest:

- A skein or a cloth can't be read if it has a number that's too large, or its family's next egg
  would. With nothing to rescue, the ordinary new room opens.
- The damaged text is kept under "silk-room.unread", and later ones under "silk-room.unread.2" and
  so on. A notice says how many were rescued, on every visit until it's dismissed.
- If a save is damaged while the room is open, that room is saved over it, unless a rescue would add
  a skein or a cloth to it. That's within two seconds, or as its tab is hidden or left, even if it's
  paused, at a close-up or following another window. If a new window rescues the save first, the
  open room takes the rescued one's place, unless that has been played in.

**The next visit begins where this one stopped.** The room is saved after every change, every two
seconds while it runs, and as its tab is hidden or left. A tab whose save fails says so, and tries
again with the next. If another tab has saved meanwhile, it stays unsaved until it's reloaded, so as
not to erase that one's work. If a window from before there was a loom saves without it, the loom is
taken back from "silk-room.replaced". This is only tested.

**Time passes only in the window that you last used.** That's the one that was last opened, shown
again, tapped or typed in. Its pace and its close-up govern the room, which waits if it's hidden or
closed. Any other window follows its saves and says so, and a reel or a loom that was going by
itself there waits. A tap or a key carries on in that window, and does its usual job too. This is
only tested.

**Every cocoon can be seen, and every finished one can be opened by a tap.** Two in one corner lie
side by side, however they came to share it. A tap on finished silk opens the cocoon that's showing
there. This is only tested, in rooms that are played at random and on a frame that's packed.

**One tap does one thing, and no silk is unwound unless you ask.** A tap on a cocoon or its tag
opens the reel and does nothing more, on any screen, however it's scrolled. This is only tested.

**A tap on a tag acts on what the tag belongs to, and on nothing else.** So does a leaf that's
dropped on it, and pointing at it. Tags keep off each other and off the faces on the tray. This is
only tested too, in the same rooms. So is the rule that a tap on an egg or a caterpillar goes to
that one, wherever it is, unless there's a tag or silk at that spot.

**Quick taps stay with the silkworm whose tag you tapped.** After a tap on a silkworm's tag, each
further tap within a second and ten pixels of the one before goes to that same silkworm, unless
another's tag, egg, caterpillar or silk is drawn at that spot. Such a tap is judged as any other is,
and if it's on another silkworm's tag, the taps after it go to that one. This is only tested.

**Every picture comes back after the browser restarts its graphics.** That takes no touch, paused or
running, and in a close-up too. "Save a picture" then saves the whole of it. This is only tested.

**The keyboard keeps its place.** When a close-up closes, the focus goes back to the button that
opened it. If that's gone, it goes to the first Unwind button, or else to "Give everyone a leaf".
When "Show older skeins" or "Show older cloths" goes with its last press, the focus moves to the
first skein or cloth that it has just shown. This is only tested.

The page's tests use it with a mouse and with fingers, in two tabs at once, and with damaged or full
storage. They read back its figures, and the colors of the tree, the caterpillars, the cocoons, the
reel, the skeins and the cloths from the canvas. The scripts in test/ use the built page on the real
clock, for a tap on a sideways phone and for a restart of Chromium's graphics.

## The loom's rules

These must always hold:

- No meter is woven twice. Short of a damaged save, every meter of a skein is in exactly one place:
  the skein, the loom or one cloth.
- A cloth's warp and weft have exactly the colors of the meters taken, in order.
- Weaving changes no skein's record, and a finished cloth never changes.
- Every skein with silk left can be chosen by typing its name. This is only tested.

And this is how it works:

- A ribbon is 20 warp threads by 75 weft rows, a handkerchief 60 by 60, and a scarf 50 by 180. A
  crossing takes a fifth of a meter each way, so they need 300, 720 and 1,800 m of each.
- The warp takes its silk first, and then the weft. Each goes down its list until it has enough,
  from each skein's first unused meter, as things are when the loom is set up. If either is short,
  setting up is refused.
- Both start at the top left. The warp runs down and up, and the weft right and left. Counting from
  0, the warp is on top in tabby where thread + row is even, in twill where that leaves 0 or 1 when
  divided by 4, and in basket where half the thread plus half the row, each rounded down, is even.
- The loom holds one piece, which can be left for later, or unpicked to get all its silk back. Its
  last row makes it a cloth, numbered after the highest of its kind.
- A skein stays on the shelf with all its stripes until it's cleared away, and isn't offered at the
  loom once it's used up.
- The weft's list, and its offers of skeins to add, give only the meters and stripes that the warp
  leaves. The "Add a skein" field that has the focus stays in view as its list grows.
- Each finished cloth that can be read by itself is rescued from a damaged save, unless it has the
  name or a meter of one that was rescued before it. An unfinished piece is unpicked. A skein is
  then used up to the last meter that any rescued cloth took, and new eggs follow the generations
  that those cloths name too.

## Clearing away

These must always hold:

- Clearing changes no cloth, and nothing on the tree, the tray, the frame or the loom.
- Nothing is cleared unless you ask, and a skein that's cleared doesn't come back.

And this is how it works:

- A skein is used up when it has 0 m left, and none of its silk is on the loom. Unpicking would give
  that silk back, so the skein stays, and isn't counted, until the piece is finished.
- While any skein is used up, showing or not, the shelf has a button that counts them. It asks
  first, and the room goes on meanwhile. "Clear away" takes just the skeins that it asked about, and
  not one that another window has used up since.
- The others close up in the same order, and the total counts only them. The focus goes to "Open the
  loom", as it does after "Keep them" if another window has cleared them all.
- The room remembers the names that were cleared. So when a damaged save meets a room that's open, a
  skein that either has cleared stays away. An open room that missed the clearing keeps the skein
  only if its name can't be read among the cleared, or if it missed the weaving too and can rescue
  nothing of that, so that the silk is nowhere else.
- A save that has both a skein and its name among the cleared is damaged, and the skein is rescued.
- A cleared skein isn't rescued, so a rescue's eggs follow it only through the cloths that name it.
  If a family has to start again from before it, its name is free again.

## Where the brief was silent

- An anchor is a place where a twig crosses the ring that a caterpillar can reach. A cocoon ties up
  three, and a corner offers at most eight, so two can share one but never three.
- Crossings that are close together count as one corner.
- "Nearest" is in a straight line, at the moment of choosing. A caterpillar doesn't change its mind
  if you build a nearer corner while it climbs.
- Caterpillars that are ready in the same tick choose in the order Miso, Pip, Juno, Tansy, Bao.
- Each strand of a tangled double is unwound by itself, more slowly, into a lumpy skein.
- A cocoon shifts and turns to lie beside a partner, and goes back once that has been unwound. A
  sheet draws in to its own corner while another cocoon hangs close by.
- A tap on silk that isn't finished does nothing, even where a twig or a finished cocoon is behind
  it. A moth hides a twig too. A tap that just misses a finished cocoon or its tag opens it.
- A tap may stray by ten pixels. A finger that lands on a leaf carries it, and anywhere else on the
  tree it scrolls the page. Only the first finger on the reel turns it.
- A silkworm's tag is above it if there's room, and otherwise below or beside it. A climber's tag is
  still its own, so a tap there only says that it has had enough.
- A corner's caption, such as "room for two", isn't a tag. A tap goes through it.
- Nobody dies. After 25 seconds with nothing to eat, a silkworm's next leaf makes a shorter stripe.
- A leaf is gone from the tree once it's served, and only the silkworm that it was for will eat it.
- Each moth lays one egg, which has exactly its family's pattern. So there are always five families.
- A plan belongs to its window, and lasts until it's set up or the page is reloaded. Unpicking makes
  the piece the plan again. A skein is in each list at most once.
- A plan that's short is previewed as far as its silk goes. The loom offers the newest hundred
  skeins, and typing a name finds any other. If what's typed is the whole name of one that can be
  added, ignoring capitals and outer spaces, that comes first, so Enter takes it. The others follow,
  newest first.
- A drag of a quarter of the picture's width, either way, is one throw, and coming back is the next.
  "Weave it for me" takes eight seconds for a whole piece, and can be stopped.
- After a rescue, a skein's close-up marks meters that are used up but in no cloth as lost.

## The code

- site/src/rules has the rules and their claims, with no vars or views. Start at farm.stet. Only the
  claims use occupancy.stet and the lemmas in site/src/rules/proofs. Weaving goes from cut.stet to
  piece.stet to loom.stet, and stock.stet works out what's left.
- site/src/art has the drawings, which are functions of the farm. seat.stet places the cocoons and
  tags.stet the tags, and site/src/aim.stet judges a tap by those same places.
- site/src has the state (keeper, timekeeper, feeding, hand, bodies, focus and planner) and the
  views, starting at app.stet.

The page uses Stet's look, dialog, toasts, tooltips, combobox and icons, and extra/sortable. It
leaves out extra/gestures, which is for panning and zooming, since a drag here carries a leaf, draws
a twig, turns the reel or throws the shuttle. It leaves out extra/zoomable, since a cloth is drawn
to fit the screen's own pixels, and its saved picture is the large view. A list of skeins isn't a
MultiSelect, whose chips can't be put in another order. The notice of a rescue is the look's alert
and not a toast, since it's saved with the room.
