# Reviews

## 2027-01-09, at c67f0ae

Two bugs, both on uncommon input. Neither is in clearing itself.

### What I tried

All of it was on the built page in Chromium, by mouse, keys and emulated touch.

- **The spec's rules.** Five silkworms had random feeds, and spun on twelve frames of random twigs.
  All 47 cocoons had the eights and the shape that a separate model gave, and those from five of the
  frames unwound to the same thread. None waited while a corner was free. Some passed a nearer
  crossing, each time by less than the distance at which crossings count as one corner.
- **Clearing and the loom.** Clearing by keyboard, with a second window, with tabs on two older
  builds, and with full storage. Double presses, throws past the last row, and reordering a plan
  after another window had cleared one of its skeins. The weft's figures, and the focused field on
  four sizes of phone. No on-screen keyboard was tried.
- **Saves.** A dozen kinds of damage, with the page closed or open, and five damaged saves in a row.
- **Size.** With 5,000 skeins and 2,400 cloths, the page opens in about two seconds, and a scarf
  takes its usual eight, even with a second window following.

### Bugs

**1. A room that's open but paused isn't saved over a damaged save, and is lost on a reload.**

- Input: in a new room, run 15 seconds at Brisk, pause, unwind Juno, and put the skein on the shelf.
  With the page still open, change `"picked":49` to `"picked":48` in the save. Wait ten seconds,
  and reload.
- Right answer: the same room, with Miso's sheet still to unwind. README.md says "If a save is
  damaged while the room is open, that room is saved over it, unless a rescue would add a skein or a
  cloth to it", and this one would add neither. It also says that the room is saved as its tab is
  left, and that the next visit begins where this one stopped.
- What it did: it gave no warning before the reload, and then said "The saved room was damaged, so
  this is a new one. 1 skein was rescued." Miso's finished sheet of 1,050 m, the three caterpillars
  and the twigs were gone.
- The room is lost too if the damage comes from another tab, or if it's waiting at the loom instead
  of paused. A room that's running at Gentle is kept.

**2. On a long shelf, a family's first skein can't be chosen at the loom.**

- Input: a room with 101 whole skeins, Miso to Miso 101. Open the loom, and type "Miso" in "Add a
  skein".
- Right answer: Miso is offered. README.md says "The loom offers the newest hundred skeins, and
  typing a name finds any other."
- What it did: it offered Miso 101 down to Miso II, and not Miso. Nor do "Miso " with a space,
  "miso i" or "Miso 1" find it, so its 1,050 m can't be woven. With 100 skeins it's offered.

### For the owner to decide

I saw each of these, and don't count it as a bug.

1. **Should Enter take the skein whose name was typed in full?** With Miso to Miso IV on the shelf,
   "Miso II" and Enter adds Miso III, and "Miso" adds Miso IV. Those are the highlighted offers.
2. **Should a rescue keep finished cocoons?** After 15 seconds at Brisk, `"picked":48` costs Miso's
   finished sheet, though it can be read. Only skeins and cloths are rescued.
3. **Should a rescue bring a cleared skein back if its cloth is lost?** After the ticket's case 2,
   change "basket" to "bucket" in the save. Ribbon 2 is lost, and so are Juno's last 261 m, which a
   rescue gives back if she hasn't been cleared. That follows the ticket, but the question before
   clearing doesn't warn of it.
4. **Are the two ways that a cleared skein can come back acceptable?** README.md gives both, and
   each needs a window that missed the clearing and then meets a damaged save. With Juno's name
   spoiled among the cleared, she's back with 0 m left. If that window missed Ribbon 2 as well, and
   that can't be read, she's back with 261 m.
5. **Should the focused field stay in view when the screen shrinks?** It does as its list grows. But
   with the weft's field focused, going from 390 by 800 to 390 by 480 leaves it out of sight.
6. **Is it enough to warn when storage can't hold a rescue?** With 5,000 skeins and 2,400 cloths,
   one wrong number gives a room that says it isn't saving, and that starts again on every visit.
   README.md gives this limit.

Earlier tickets settled three more gaps, which can still cost work:

- A save that lacks only its last character isn't JSON, so every skein and cloth is lost.
- Of two with one name the first is kept, even if it's the damaged one. Number Ribbon 1 as 2, and
  the sound Ribbon 2 is lost. Name Juno's skein Miso, and the sound Miso is lost.
- A believable edit passes with no notice, such as a stripe of 138 m made 938 m, or a cloth taken
  out.
