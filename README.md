# One Long Silk Thread

This is a gentle game about raising silkworms. You feed them colored leaves, build them twig corners
to spin in, and unwind each cocoon into a striped skein that records what its silkworm ate and how
it moved. Then you can weave the skeins into cloth.

It's a web page on a 2D canvas, written in Stet, and it saves your room in the browser. Stet's pages
are experimental, and this one has been tried only in Chromium.

## Run it

You need Stet, and Node 22.15 or later. Run this here, and open http://127.0.0.1:8080.

    stet run --watch

## Your first skein

A new room has five silkworms at different stages of life, and one cocoon that's ready.

1. Press "Pause", so that nobody goes hungry while you read.
2. Press "Unwind Juno's round cocoon".
3. Drag round and round the reel, or press "Wind it for me" and wait ten seconds.
4. Press "Put it on the shelf". The shelf, below the room, now says "1 skein, 861 m of silk".

The next skein can have a color that you choose.

1. Choose the green jar, Jade, and press "Feed" on Bao's card twice. Those are her last two leaves.
2. Press "Wide cross" to put up a corner, and then "Brisk".
3. Within a minute, "Unwind Bao's round cocoon" appears. Unwind it, and its last stripe is Jade.

## What else you can do

- **Feed.** Tap a leaf for the hungriest silkworm, drag one to any of them, or tap a silkworm or its
  tag. Each eats fifteen leaves and the tree has 24, so you have to share them out. Tap an egg to
  hatch it.
- **Build.** Drag on the blue cloth to cross twigs of your own, and tap a twig to take it down.
- **Look.** Tap a finished cocoon or its tag to unwind it. Tap a skein or a cloth to see it close
  up, and to save a picture of it.
- **Weave.** Press "Open the loom". Choose a piece, a weave, and a list of skeins for each of warp
  and weft, and set it up. Throw the shuttle by dragging across the loom, with its button, or with
  the left and right arrow keys.
- **Clear.** Once a skein is used up, a button beside "Open the loom" offers to clear it away.

## What is proved, and what is only tested

The numbered rules in the next section must always hold. Rules 1 to 8 are proved for every action
and every tick of time, and rule 10 for every rescue. A few jobs that they rely on are only tested:

- For the final molt, those are how long a leaf takes to eat, and that a fed silkworm gets to the
  end.
- For the nearest corner, they're finding where twigs cross and meet a corner's ring, that a
  crossing with too few anchors doesn't hide a better one, and when a new twig or a ready-made
  corner is accepted.
- For a cocoon's shape and an eight's length, it's telling whether a corner is flat.
- For weaving and clearing, they're where each meter lies in the cloth, which thread is on top, a
  skein's list of what went where, the lists in a plan, and which skeins the button counts.
- For a rescue, it's reading the skeins, the cloths and the cleared names from the damaged text.

The proofs that cocoons have their anchors, and that weaving and clearing lose no meter of silk,
start from a new room. A save isn't checked for those, so an edit by hand can break them, and a
rescue can lose a cloth's meters.

Rule 9 is checked each time that a save is read. That play makes no damaged save, and that saving
and reading back loses nothing, are only tested.

All the other rules, and the details that have no number, are only tested. No proof covers the
drawings, the controls, the clock, saving and loading, or sharing the room between windows, and none
rules out a crash.

The tests play rooms at random, compare the corners with slower and plainer geometry, check every
crossing of every piece and weave, and read a room that an earlier version saved. They use the page
with a mouse, fingers and keys, in two tabs at once, and with damaged or full storage, and they read
back its figures and its canvases' colors. The scripts in test/ use the built page on the real
clock, for a tap on a sideways phone and for a restart of Chromium's graphics.

    stet prove
    stet test --scripts    # takes about ten minutes, and needs Chromium and Python

## The rules

A tick is a tenth of a second at Gentle, and Brisk is three times as fast.

### From leaf to cloth

1. **Eaten leaves are gone from the tree until it regrows.** Serving a leaf takes just that one off
   the tree. Its stalk can't be picked, and stays bare for 700 ticks whatever else is done. The
   leaves picked always equal the leaves served.

2. **A caterpillar spins only after its final molt.** It molts after its first, third, sixth and
   tenth leaves, and sleeps for 40 ticks each time. None looks for a corner or has a cocoon until it
   has molted four times and eaten all fifteen leaves, and none spins until it has climbed there.

3. **It chooses the nearest corner with enough anchors.**
   - A caterpillar that's ready takes the corner with three anchors to spare that's nearest in a
     straight line, and waits only if there's none. Those that are ready in the same tick choose in
     the order Miso, Pip, Juno, Tansy, Bao.
   - Every corner that's in use is among those that are found, with its cocoons counted rightly. It
     holds at most two, and has three separate anchors for each.
   - No cocoon ever loses an anchor. Taking a twig down is refused just when one of a cocoon's
     anchors is on it, and "Clear spare twigs" leaves just those twigs.

4. **A cocoon becomes a double just when its silk shares a corner with another's.** Both become
   doubles in the tick of the later one's first eight, even if the other is partly unwound. Until
   then each is a sheet if its corner is flat, and otherwise round. No other tick changes a shape,
   and nor does unwinding, so a double stays one when its partner has gone.

5. **The unwound thread is the thread that was spun.**
   - The strand has the colors of the silkworm's meals in the order that they were served, with
     fourteen figure eights to a meal.
   - Each eight is as long as its family's pattern says, with a meter more in a flat corner and a
     meter less from a lean meal. A meal is lean just when the silkworm had waited 250 ticks or more
     for it.
   - Time passing, a tangle and the moth's leaving change no thread that has been spun, and the
     cocoon that a moth leaves is whole.
   - Unwinding draws off just the eights that were asked for, and leaves every other cocoon as it
     was. Partway through, the reel and the cocoon have the whole strand between them.
   - A skein has its cocoon's length, and the same color at every meter. A cocoon only goes by
     becoming its skein, and a skein's record never changes.
   - No two cocoons or skeins have the same name, so a name finds the right one.

6. **No meter is woven twice, and none goes missing.**
   - Each meter is in exactly one place: its skein, the loom or one cloth. None is twice in a piece.
   - A ribbon needs 300 m for each of warp and weft, a handkerchief 720 m and a scarf 1,800 m.
     Setting up puts the previewed piece on the loom. It's refused just when the loom is in use, or
     either side is short.
   - The warp takes its silk first, and then the weft. Each goes down its list until it has enough,
     from each skein's first unused meter, with just the colors that the skein has at those meters.
   - Throwing the shuttle adds just the rows that were asked for. The last makes that same piece a
     cloth, numbered after the highest of its kind, and a finished cloth never changes.
   - Unpicking empties the loom, which frees all its silk. What's left of a skein is what lies
     beyond the last meter that any piece has taken.

7. **Clearing costs no silk.** A skein is used up when it has 0 m left and none of its silk is on
   the loom. Of the skeins that you agree to clear, just the used-up ones go, so every meter of them
   is in a finished cloth. The others keep their order. Nothing else that's done in the room takes a
   skein off the shelf, or puts a cleared one back.

8. **Doing one thing changes nothing else.** Hatching changes only that egg, feeding only that stalk
   and that silkworm, and putting up or taking down twigs only the frame. Weaving changes only the
   loom, and clearing only the shelf of skeins. Whatever is refused changes nothing.

These are the details:

- Nobody dies of hunger, and only the silkworm that a leaf was served to will eat it.
- Each moth lays one egg, which has exactly its family's pattern. So there are always five families.
- An anchor is a place where a twig crosses the ring that a caterpillar can reach, and a corner has
  at most eight. Crossings that are close together count as one corner, which may not be at the
  nearest of them.
- A caterpillar doesn't change its mind if you build a nearer corner while it climbs.
- A cocoon shifts and turns to lie beside a partner, and goes back once that has been unwound. A
  sheet draws in to its own corner while another cocoon hangs close by.
- Each strand of a tangled double is unwound by itself, more slowly, into a lumpy skein.

### Damaged saves

9. **A saved room is read only if it keeps the rules.** A save is damaged if:
   - Its leaves or its molts don't add up, silk that's still with its spinner doesn't match the
     meals, a finished cocoon isn't whole, or a corner holds too many.
   - Two things have the same name, or a cleared skein's name is on the shelf or still to come.
   - A piece has the wrong length of silk, or silk that's still to be unwound, or a meter is woven
     twice.
   - Its text has a piece that can't be read as part of the room.
   - A position is outside the room, or a number is too large. The limit is a billion for a thread's
     length, a generation or a cloth's number, and 10^15 for a timer or a count of saves.

10. **Damage elsewhere in a save never costs a skein or a cloth that can be read.** They're read one
    by one, and rescued into a new room.
    - It has them unchanged and in order, apart from cleared skeins and repeats. Of two skeins with
      one name, or two cloths with one name or meter, only the first is kept, even if it's the
      damaged one.
    - It has a full tree, a bare frame, an empty loom and five eggs, and keeps the rules on leaves,
      molts, names and corners. Each egg is one generation after the highest of its family that
      those skeins and cloths name.

11. **An open room is saved over damage, unless a rescue would add a skein or a cloth to it.**
    That's within two seconds, or as its tab is hidden or left, even if it's paused, at a close-up
    or following another window. If a new window rescues the save first, the open room takes the
    rescued one's place, unless that has been played in.

A rescue works like this:

- Even finished cocoons are lost, and an unfinished piece is unpicked. With nothing to rescue, the
  ordinary new room opens.
- Nothing can be read if the save is no longer JSON, as when it's cut short. A skein or a cloth
  can't be read if it has a number that's too large, or its family's next egg would.
- A skein is used up to the last meter that any rescued cloth took, and its close-up marks the
  meters that are in no cloth as lost. A lost cloth's silk from cleared skeins is lost for good.
- The room remembers the names that were cleared, so a skein that either the save or an open room
  has cleared stays away. An open room that missed the clearing keeps the skein only if its name
  can't be read among the cleared, or if it missed the weaving too and can rescue nothing of that,
  so that the silk is nowhere else.
- If a save has both a skein and its name among the cleared, the skein is rescued. If a family has
  to start again from before a cleared skein, that name is free again.
- The damaged text is kept under "silk-room.unread", and later ones under "silk-room.unread.2" and
  so on. A notice says how many were rescued, on every visit until it's dismissed.
- With some 5,000 skeins, or half as many that have all been woven, storage can't hold both a
  damaged save and its rescued room. They're then rescued afresh on each visit, and the page says
  that it isn't saving. A room that's open can't be saved over the damage either, and says the same.

### Saving, and several windows

12. **The next visit begins where this one stopped.** The room is saved after every change, every
    two seconds while it runs, and as its tab is hidden or left. A tab whose save fails says so, and
    tries again with the next. If another tab has saved meanwhile, it stays unsaved until it's
    reloaded, so as not to erase that one's work. If a window from before there was a loom saves
    without it, the loom is taken back from "silk-room.replaced".

13. **Time passes only in the window that you last used.** That's the one that was last opened,
    shown again, tapped or typed in. The room goes at that window's pace, and waits while the window
    is hidden, closed, or at the loom or any other close-up. Any other window follows its saves and
    says so, and a reel or a loom that was going by itself there waits. A tap or a key carries on in
    that window, and does its usual job too.

### Taps, keys and pictures

14. **Every cocoon can be seen, and every finished one can be opened by a tap.** Two in one corner
    lie side by side, however they came to share it. A tap on finished silk opens the cocoon that's
    showing there, and one that just misses a finished cocoon or its tag opens it too.

15. **One tap does one thing, to what it lands on.** A tap on a tag acts only on what the tag
    belongs to, and so does pointing at it or dropping a leaf on it. A tap on an egg or a
    caterpillar goes to that one, wherever it is, unless there's a tag or silk at that spot. No silk
    is unwound unless you ask, so a tap on a cocoon or its tag only opens the reel, on any screen,
    however it's scrolled.

16. **Quick taps stay with the silkworm whose tag you tapped.** Each further tap within a second and
    ten pixels of the one before goes to that same silkworm, unless another's tag, egg, caterpillar
    or silk is drawn at that spot. Such a tap is judged as any other is, and the run then goes on.
    If it's on another silkworm's tag, even one that has just moved under the finger, the taps after
    it go to that one.

17. **The keyboard keeps its place.** When a close-up closes, the focus goes back to the button that
    opened it. If that's gone, it goes to the first Unwind button, or else to "Give everyone a
    leaf". When "Show older skeins" or "Show older cloths" goes with its last press, the focus moves
    to the first one that it has just shown. It goes to "Open the loom" after "Clear away", and
    after "Keep them" if another window has cleared them all.

18. **Every picture comes back after the browser restarts its graphics.** That takes no touch,
    paused or running, and in a close-up too. "Save a picture" then saves the whole of it.

These are the details:

- A tap may stray by ten pixels. A finger that lands on a leaf carries it, and anywhere else on the
  tree it scrolls the page. Only the first finger on the reel turns it.
- A tap on silk that isn't finished does nothing, even where a twig or a finished cocoon is behind
  it. A moth hides a twig too.
- Tags keep off each other and off the faces on the tray. A silkworm's tag is above it if there's
  room, and otherwise below or beside it. A climber's tag is still its own, so a tap there only says
  that it has had enough.
- A corner's caption, such as "room for two", isn't a tag. A tap goes through it.

### The loom and the shelf

19. **Every skein with silk left can be chosen by typing its name.** The loom offers the newest
    hundred that have any. If what's typed is the whole name of one that can be added, ignoring
    capitals and outer spaces, that comes first, so Enter takes it. The others follow, newest first.

20. **Nothing is cleared unless you ask, and a skein that's cleared doesn't come back,** after a
    reload or in another window. While any skein is used up, showing or not, the shelf has a button
    that counts them. It asks first, and the room goes on meanwhile. "Clear away" takes just the
    skeins that it asked about, and not one that another window has used up since. The shelf's total
    then counts only the others.

These are the details:

- A ribbon is 20 warp threads by 75 weft rows, a handkerchief 60 by 60, and a scarf 50 by 180. A
  crossing takes a fifth of a meter each way.
- Both sides start at the top left. The warp runs down and up, and the weft right and left. Counting
  from 0, the warp is on top in tabby where thread + row is even, in twill where that leaves 0 or 1
  when divided by 4, and in basket where half the thread plus half the row, each rounded down, is
  even.
- A plan belongs to its window, and lasts until it's set up or the page is reloaded. It takes its
  silk as things are when it's set up. Unpicking makes the piece the plan again.
- A skein is in each list at most once, and a plan that's short is previewed as far as its silk
  goes. The weft's list, and its offers of skeins to add, give only the meters and stripes that the
  warp leaves. The "Add a skein" field that has the focus stays in view as its list grows.
- The loom holds one piece, which can be left for later. A drag of a quarter of the picture's width,
  either way, is one throw, and coming back is the next. "Weave it for me" takes eight seconds for a
  whole piece, and can be stopped.

## Limits

- The room is in the browser's ordinary storage. A browser that's killed can lose its last minute of
  saves. Clearing storage loses the room, unless a window that stayed open saves it again first.
- Changing windows may take back the running since the last save. That's up to two seconds, which at
  Brisk is six of the room's.
- Rarely, something that you do in one window is taken back while another is winding by itself.
  Otherwise, changing windows takes back nothing that you did, unless that window has said that it
  isn't saving.
- On a shelf so large that storage can't hold it twice, a window that has been open since before
  there was a loom can lose the cloths.
- A believable edit of a save by hand, such as an eight of 40 m, is taken as it comes. So are the
  colors of finished silk, its shape, the number of twigs, whether a cocoon's anchors are on any,
  and whether a cloth agrees with its skeins.
- The keyboard has only ready-made corners, which give all three shapes. It takes a pointer to
  choose where a corner goes, to add or take down one twig, and to see the name of a meal's feed.
  Buttons do everything else.
- On a short screen, you have to scroll to see the whole reel, or a field that had the focus as the
  screen shrank.
- The feeds and the meals lose their colors in high contrast.

## The code

It's all in site/src.

- rules/ has the rules and their claims, with no vars or views. Start at farm.stet. Only the claims
  use occupancy.stet and the lemmas in rules/proofs. Weaving goes from cut.stet to piece.stet to
  loom.stet, and stock.stet works out what's left.
- art/ has the drawings, which are functions of the farm. seat.stet places the cocoons and tags.stet
  the tags.
- keeper.stet has the open room, and every change goes through it. save.stet says what's saved,
  save_slot.stet stores it, and precedence.stet decides whose room wins. clock.stet runs the room in
  the window that timekeeper.stet picks, unless close_up.stet has something open.
- hand.stet follows the pointer in the room, aim.stet judges what it's on, and taps.stet keeps a run
  of quick taps. The room, the reel and the loom share grip.stet.
- The views start at app.stet.
- helpers/ has what the tests share: ready-made and random farms, saves and ways to damage them,
  driving the page, and reading its pixels.

The page uses Stet's look, dialog, toasts, tooltips, combobox and icons, and extra/sortable. It
leaves out extra/gestures, which is for panning and zooming, since a drag here carries a leaf, draws
a twig, turns the reel or throws the shuttle. It leaves out extra/zoomable, since a cloth is drawn
to fit the screen's own pixels, and its saved picture is the large view. A list of skeins isn't a
MultiSelect, whose chips can't be put in another order. The notice of a rescue is the look's alert
and not a toast, since it's saved with the room.
