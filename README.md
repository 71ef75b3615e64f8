# One Long Silk Thread

Raise silkworms on colored feeds, build them twig corners to spin in, and unwind each cocoon into a
striped skein that records what it ate and how it moved.

It's a web page on a 2D canvas, written in Stet. Stet's pages are experimental, and this one has
been tried only in Chromium.

    stet run --watch    # serves it at http://127.0.0.1:8080, with Node 22.15 or later
    stet test           # the page's tests need Chromium
    stet prove

## How to use it

- **Feed.** Choose a color, and then tap a leaf, drag one to a silkworm, or tap the silkworm. Its
  tag will do as well. Each of its fifteen leaves becomes a stripe. The tree has 24, so you have to
  share them out.
- **Build.** Drag on the blue cloth to cross twigs, or put up a ready-made corner. Tap a twig to take
  it down.
- **Unwind.** Once the moth has left, tap its cocoon or its tag, and turn the reel. The skein goes on
  your shelf, and you can save a picture of it. The moth's egg is on the tray, ready to hatch.

Buttons do all of that too, apart from placing or taking down a single twig. The room is saved in
the browser, and waits while its tab is hidden or you're looking at some silk close up.

## The rules that it keeps

The proofs cover the code in site/src/rules, for calls that return. None covers the drawings or the
controls.

**The unwound thread is the thread that was spun.** It's proved that a skein has its cocoon's length,
and the same color at every meter, and that partway through, the reel and the cocoon have the whole
strand between them. Time passing, a tangle and the moth's leaving change no thread that has been
spun. The strand has the colors of the silkworm's meals, in the order that they were served. How
many meters go into each figure eight is only tested.

**A caterpillar spins only after its final molt.** It's proved that none looks for a corner or has a
cocoon until it has molted four times and eaten all fifteen leaves, and that it sleeps through each
molt. Which leaves the molts come after, and that a fed silkworm does get to the end, are only
tested.

**It chooses the nearest corner with enough anchors.** It's proved that of the corners that were
found, it takes the nearest one with three anchors to spare, and waits only while there's none.
Finding the corners, their anchors and the cocoons already in them is only tested. So is the rule
that a twig can't be taken down while it's holding silk.

**Eaten leaves are gone from the tree until it regrows.** It's proved that serving a leaf takes just
one off the tree, that a bare stalk can't be picked, and that it stays bare for 700 ticks. The
leaves picked always equal the leaves served. That a tick is a tenth of a second at the gentle pace
is only tested.

**Every cocoon can be seen, and every finished one can be opened by a tap.** Two in one corner lie
side by side, however they came to share it. A tap on finished silk opens the cocoon that's showing
there. This is only tested, in rooms that are played at random and on a frame that's packed.

**A tap on a tag acts on what the tag belongs to, and on nothing else.** So does a leaf that's
dropped on it, and pointing at it. Tags keep off each other and off the faces on the tray. This is
only tested too, in the same rooms.

The page's tests use it with a mouse and with fingers, in two tabs at once, and with damaged or full
storage. They read back its figures, and the colors of the tree, the caterpillars, the cocoons, the
reel and the skeins from the canvas.

## Where the brief was silent

- An anchor is a place where a twig crosses the ring that a caterpillar can reach. A cocoon ties up
  three, and a corner offers at most eight, so two can share one but never three.
- Crossings that are close together count as one corner.
- "Nearest" is in a straight line, at the moment of choosing. A caterpillar doesn't change its mind
  if you build a nearer corner while it climbs.
- Each strand of a tangled double is unwound by itself, more slowly, into a lumpy skein.
- A cocoon shifts and turns to lie beside a partner, and goes back once that has been unwound. A
  sheet draws in to its own corner while another cocoon hangs close by.
- Silk that's still being spun opens nothing, even where a finished cocoon is behind it. A tap that
  just misses a finished cocoon or its tag opens it.
- A silkworm's tag is above it if there's room, and otherwise below or beside it. A climber's tag is
  still its own, so a tap there only says that it has had enough.
- A corner's caption, such as "room for two", isn't a tag. A tap goes through it.
- Nobody dies. After 25 seconds with nothing to eat, a silkworm's next leaf makes a shorter stripe.
- A leaf is gone from the tree once it's served, and only the silkworm that it was for will eat it.
- Each moth lays one egg, which has exactly its family's pattern. So there are always five families.

## The code

- site/src/rules has the rules and their claims, with no vars or views. Start at farm.stet.
- site/src/art has the drawings, which are functions of the farm. seat.stet places the cocoons and
  tags.stet the tags, and site/src/aim.stet judges a tap by those same places.
- site/src has the state (keeper, feeding, hand and bodies) and the views, starting at app.stet.

The page uses Stet's look, dialog, toasts and tooltips. It leaves out extra/gestures, which is for
panning and zooming, since a drag here carries a leaf, draws a twig or turns the reel.
