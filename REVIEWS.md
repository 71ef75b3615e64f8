# Reviews

## 2027-01-09, at c67f0ae

Two bugs, both on uncommon input. Neither is in clearing itself.

### What I tried

All of it was on the built page in Chromium, by mouse, keys and emulated touch.

- **The spec's rules.** Five silkworms had random feeds, and spun on twelve frames of random twigs.
  All 47 cocoons had the eights and the shape that a separate model gave, and those from five of the
  frames unwound to the same thread. None waited while a corner was free. Some passed a nearer
  crossing, each time by less than the distance at which crossings count as one corner.
- **Clearing and the loom.** Clearing by keyboard, with a second window, with tabs on two older
  builds, and with full storage. Double presses, throws past the last row, and reordering a plan
  after another window had cleared one of its skeins. The weft's figures, and the focused field on
  four sizes of phone. No on-screen keyboard was tried.
- **Saves.** A dozen kinds of damage, with the page closed or open, and five damaged saves in a row.
- **Size.** With 5,000 skeins and 2,400 cloths, the page opens in about two seconds, and a scarf
  takes its usual eight, even with a second window following.

### Bugs

**1. A room that's open but paused isn't saved over a damaged save, and is lost on a reload.**

- Input: in a new room, run 15 seconds at Brisk, pause, unwind Juno, and put the skein on the shelf.
  With the page still open, change `"picked":49` to `"picked":48` in the save. Wait ten seconds,
  and reload.
- Right answer: the same room, with Miso's sheet still to unwind. README.md says "If a save is
  damaged while the room is open, that room is saved over it, unless a rescue would add a skein or a
  cloth to it", and this one would add neither. It also says that the room is saved as its tab is
  left, and that the next visit begins where this one stopped.
- What it did: it gave no warning before the reload, and then said "The saved room was damaged, so
  this is a new one. 1 skein was rescued." Miso's finished sheet of 1,050 m, the three caterpillars
  and the twigs were gone.
- The room is lost too if the damage comes from another tab, or if it's waiting at the loom instead
  of paused. A room that's running at Gentle is kept.

**2. On a long shelf, a family's first skein can't be chosen at the loom.**

- Input: a room with 101 whole skeins, Miso to Miso 101. Open the loom, and type "Miso" in "Add a
  skein".
- Right answer: Miso is offered. README.md says "The loom offers the newest hundred skeins, and
  typing a name finds any other."
- What it did: it offered Miso 101 down to Miso II, and not Miso. Nor do "Miso " with a space,
  "miso i" or "Miso 1" find it, so its 1,050 m can't be woven. With 100 skeins it's offered.

### For the owner to decide

I saw each of these, and don't count it as a bug.

1. **Should Enter take the skein whose name was typed in full?** With Miso to Miso IV on the shelf,
   "Miso II" and Enter adds Miso III, and "Miso" adds Miso IV. Those are the highlighted offers.
2. **Should a rescue keep finished cocoons?** After 15 seconds at Brisk, `"picked":48` costs Miso's
   finished sheet, though it can be read. Only skeins and cloths are rescued.
3. **Should a rescue bring a cleared skein back if its cloth is lost?** After the ticket's case 2,
   change "basket" to "bucket" in the save. Ribbon 2 is lost, and so are Juno's last 261 m, which a
   rescue gives back if she hasn't been cleared. That follows the ticket, but the question before
   clearing doesn't warn of it.
4. **Are the two ways that a cleared skein can come back acceptable?** README.md gives both, and
   each needs a window that missed the clearing and then meets a damaged save. With Juno's name
   spoiled among the cleared, she's back with 0 m left. If that window missed Ribbon 2 as well, and
   that can't be read, she's back with 261 m.
5. **Should the focused field stay in view when the screen shrinks?** It does as its list grows. But
   with the weft's field focused, going from 390 by 800 to 390 by 480 leaves it out of sight.
6. **Is it enough to warn when storage can't hold a rescue?** With 5,000 skeins and 2,400 cloths,
   one wrong number gives a room that says it isn't saving, and that starts again on every visit.
   README.md gives this limit.

Earlier tickets settled three more gaps, which can still cost work:

- A save that lacks only its last character isn't JSON, so every skein and cloth is lost.
- Of two with one name the first is kept, even if it's the damaged one. Number Ribbon 1 as 2, and
  the sound Ribbon 2 is lost. Name Juno's skein Miso, and the sound Miso is lost.
- A believable edit passes with no notice, such as a stripe of 138 m made 938 m, or a cloth taken
  out.

## 2027-01-09, a second review, at cb9978f

Four bugs. None loses finished silk. The code hasn't changed since the review above, so its bugs and
questions stand, and I didn't try them again.

### What I tried

I looked at what a real browser and device do to the page. It was the built page in Chromium, on the
real clock. Touch and screens were emulated, with no on-screen keyboard.

- **Touch.** Taps on cocoons and their tags, on phones and tablets held both ways.
- **Two windows.** Some 500 changes of window, by key and by mouse, while the other was running,
  winding or weaving, at full speed and with the processor slowed four times.
- **The browser.** A restart of its graphics process, and high contrast. Also Back after another
  window had played, a frozen tab, and storage that's blocked. Those three were all right.
- **The keyboard and the planner.** Buttons that go or are disabled while they have the focus. Tab
  and Escape in "Add a skein", and dragging a list's rows, out of the dialog too.
- **Long play.** 24 twigs in a grid with 22 cocoons ran at 55 frames a second. With 5,000 skeins the
  room ran at 60, and winding took its usual ten seconds. Then 3,800 random taps, drags, keys and
  resizes on that packed frame gave no crash, and left a sound save.

### Bugs

**1. On a phone held sideways, a tap on a cocoon also presses a button in the reel that it opens.**

- Input: a new room on a touch screen of 844 by 390. Pause, and cross two twigs in the middle of the
  blue cloth's lower part, at (650, 290) in the room. Feed Bao twice, run 37 seconds at Brisk, and
  pause. With the page scrolled to its top, tap Bao's cocoon or its "Unwind" tag.
- Right answer: the reel opens and waits. README.md says "every finished one can be opened by a
  tap", and "A tap on a tag acts on what the tag belongs to, and on nothing else."
- What it did: the same tap pressed "Leave it for later", so the reel closed at once. All five taps
  did that, and the cocoon seems not to open.
- Press "Wide cross" in place of crossing the twigs, and Bao spins at the lower right. One tap on
  her cocoon then pressed "Wind it for me". With no other touch, all 850 m were unwound, which can't
  be undone. Winding also began unasked at 667 by 375, 800 by 360 and 915 by 412.
- It depends on how far the page is scrolled. I didn't see it with a mouse, or on an upright phone.

**2. After the browser restarts its graphics, the cocoons, the frame and the skeins are blank.**

- Input: open a room that has finished cocoons or skeins, in a Chromium that draws canvases on the
  GPU. Restart its graphics process, as a driver's reset does. I used the DevTools command
  `Browser.crashGpuProcess`, with `--enable-gpu --use-angle=swiftshader --enable-unsafe-swiftshader
  --ignore-gpu-blocklist --enable-gpu-rasterization`. The browser gives every canvas back, empty.
- Right answer: the room as it was. README.md says "Every cocoon can be seen".
- What it did: the room ran on, with the tree and the silkworms on a blank page. The wall, the tray,
  the frame, its twigs, all three cocoons and their tags were gone. In a room with two skeins, their
  pictures were blank too, and still were half a minute later. Putting up a Star brought back the
  room but not the skeins. A reload brought back both.
- With Juno's skein open at the time, "Save a picture" saved an empty picture, and gave no warning.

**3. A leaf can be taken back if another window was winding by itself.** This one is a race.

- Input: run a new room for 15 seconds at Brisk, and open it in windows A and B. Pause B, and put
  its focus on "Feed Pip". In A, open Juno's reel and press "Wind it for me". While it winds, press
  Enter in B. To try again, press a key in A first.
- Right answer: Pip has one more leaf. README.md says that changing windows "takes back nothing that
  you did, unless that window has said that it isn't saving".
- What it did: now and then, B showed the leaf on Pip's card and saved it, and then it was gone from
  the card and the save. Neither window warned of anything.
- With the processor slowed four times, 7 of 84 presses of Enter were lost, and 1 of 84 clicks. At
  full speed it was 1 of 144 presses, and none of 24 clicks. None was lost while A was only running
  (96 tries) or weaving (120).

**4. The last "Show older skeins" sends the keyboard back to the top of the page.**

- Input: with 11 skeins on the shelf, Tab to "Show older skeins", press Enter, and then press Tab.
- Right answer: the focus is still at the shelf. README.md says "The keyboard keeps its place". It
  spells that out only for close-ups, but an earlier ticket called this same jump a fault.
- What it did: the focus went to "Pause", and the page scrolled to its top, away from the skein that
  had just been shown.

### For the owner to decide

I saw each of these, and don't count it as a bug.

1. **Should the whole reel show on a phone held sideways?** At 844 by 390 it opens scrolled to its
   buttons. Its title, the words on how to turn it, and the wheel's upper half are out of sight.
2. **Should the feeds keep their colors in high contrast?** With forced colors, as Windows has, the
   six jars that aren't chosen are identical white circles, and the cards' meals have no color.
