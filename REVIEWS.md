# Reviews

Every bug below has been fixed. A filled order now keeps a star, and the owner's answers to the other
questions are in README.md.

## 2027-01-09, at 6b18244

"Buttons" has 3 beads of 36 mm and 9 of 12 mm, 8 notches and a 400 mm spool. "Toggles" is the same
with another title. A link to either carries the weave 1, 4, 8, 5.

**Tried,** on the built site in Chromium, with real tabs, clicks, keys and touch:

- Spools at each limit, and odd ways to type one. Odd titles, and a link with 200,000 notches.
- Keys and links while a dialog is open, double clicks at a dozen window sizes, full storage, a
  damaged save, Back to a page whose spool was changed meanwhile, and tabs that save together.
- About 1,900 random steps in two tabs, with 293 tries at a new spool and 225 shakes, against a
  model with its own geometry. The verdicts, wire, Undo, records, targets and stars all agreed.
- In a test, 1,113 shakes of crowded own orders whose beads only just fit. All sorted their batch.

### Bugs, worst first

**1. When two tabs save at about the same moment, one's order or record is lost, with no warning.**
The two needn't be working on the same order. This was seen in real tabs of one browser profile.

- **Input:** in a fresh browser, open links to Buttons and to Toggles in two new tabs at once, as
  "Open all" does for bookmarks.
- **Right answer:** both are listed, each in hand in its tab. Both links are good and there's room,
  and README.md says that tabs share their work.
- **What it did:** in 8 of 10 tries, only one was listed. With three links, 7 of 8 tries lost one or
  two. A tab that loses shows order 1 with no message, and its link has already left the address.
  Tabs that started 50 ms apart lost nothing.

It can take a record too, though a player would have to be unlucky.

- **Input:** write Buttons, string 1, 3, 4, 8, 5, and start a shake. Open the link to Toggles in a
  second tab, and skip the shake 20 or 30 ms later.
- **Right answer:** Buttons is stamped 301 mm and has a best weave. README.md says that no link
  changes anyone's record, and that nothing removes a best weave.
- **What it did:** Buttons had no stamp or stars, then or after a reload. The line under the hoop said
  "Order filled with 301 mm of wire. It can be done with 301 mm less." At 40 and 50 ms, Toggles was
  lost instead. With 15 more orders saved, one or the other was lost at every gap from 0 to 70 ms.

**2. A double click on a dialog's button can string wire on the hoop behind it.** It depends on the
window's size, and Undo takes it back.

- **Input:** in a window whose page is 1366 × 650, write Buttons with a 600 mm spool, and fill it by
  1, 3, 4, 8, 5. Press "Change spool", type 500, and double-click "Use this spool".
- **Right answer:** the wire is as it was, with 199 mm left. The form itself says that the order keeps
  its wire.
- **What it did:** it saved the wire as 1, 3, 4, 8, 5, 4, with 161 mm left. At 1280 × 600, a double
  click on "Delete the order" also anchored order 1's wire at notch 3. On a phone of 360 × 640, a
  double tap on "Write the order" anchored the new order's.

### For the owner to decide

README.md allows each of these, and each was seen.

- **One damaged own order hides them all, with no message.** With Toggles' title blanked in the save,
  a filled Buttons was gone too. The old text is kept, but the page can't bring it back. You accepted
  this for the ten, where the orders themselves survive. Should the page say so, or keep the rest?
- **A filled order can show no stars.** Open the link to Buttons, fill it by 1, 3, 6, 2, 7, clear it,
  and change the spool to 300. It's stamped "Filled with 355 mm", with three empty stars, and the form
  gave no warning. Should that be refused, or keep one star?
- **A friend's better weave can't reach an order whose spool has changed.** Fill Buttons, change its
  spool to 340, and open a link for the 400 mm one. That adds a second Buttons, as the ticket asks.
  Changing that one to 340 is refused with "choose another length, or delete that one first", and
  deleting it would lose the player's record. The list doesn't show which spool each has.

## 2027-01-09, second review, at 29a76fd

The code is the same as above, so that review's bugs and questions are still open. This one looked at
the ten orders, what's drawn, touch, short windows and speed.

**Tried,** on the built site in Chromium. Phones and fingers were emulated.

- 1,483 random weaves on the ten, whose 14,243 drawn circles were checked against a model with exact
  geometry. Their widths, colors and flags, the leak counts and the wire left all agreed, and so did
  the verdicts and tallies of 120 shakes.
- All ten played through by touch at four phone sizes. Pinches, drags that leave the hoop or are
  canceled, turning the phone in mid-drag, and a second mouse button.
- 20 stacked own orders with 3000 mm spools and dense weaves. A reload or a move took about 0.1 s,
  and under 1 s with the processor slowed six times.
- Mending a refused form by another field, held keys, Caps Lock, a Russian keyboard, links with a
  query, Back after Delete, and storage that's blocked or cleared.

### Bugs, worst first

**1. Pinching to zoom on the hoop can string or unpick wire, and call off a shake.** It happens when
the first finger lands near a notch, and whether the second lands with it or 20 ms later. Undo takes
the change back, until the page is reloaded or another order is opened.

- **Input:** on a phone of 390 × 664, string order 1 by 1, 3, 5, 1, 4, and press Shake. While it runs,
  put one finger on notch 2 and another in the middle of the hoop, and spread them.
- **Right answer:** the page zooms, 119 mm is still left, and the shake fills the order. The hoop
  allows a pinch on purpose, and hand.tests says that "a second finger or a canceled touch strings
  nothing".
- **What it did:** it zoomed, and also saved the wire as 1, 3, 5, 1, 4, 2, with 32 mm left. The shake
  was called off, and the order wasn't filled. With the finger on notch 1, it unpicked the last
  stretch instead, and the sieve leaked.

**2. On a phone held sideways, Shake and the tools stay off the screen until the very foot of the
page.** The hoop stays pinned while the page scrolls, so there seems to be nothing under it. For a
stack, the line under the hoop is hidden too.

- **Input:** on a phone of 844 × 390, open order 7. Scroll until the hoop is in view, string
  1, 3, 5, 1, and try notch 3. Then scroll down for Undo or Shake.
- **Right answer:** the reason for the refusal and the tools come into view with a short scroll, as
  they do at 667 × 331. README.md says that a refused stretch says why at once.
- **What it did:** of the page's 910 px of scroll, the reason came into view at 816 and Shake at 873,
  which took four swipes. By then the sieves' tabs and the wire that's left had gone off the top.
  With 20 own orders, it took seven swipes. Order 1 hides its tools in the same way. For order 7, so
  do a phone of 915 × 412, and a window of 911 × 433, which is a small laptop's at 150% zoom.

**3. A double tap on "Next order" can string wire on the order that it opens.** This is like the first
review's bug 2, but needs no dialog. Undo takes it back.

- **Input:** on a phone of 390 × 664, string 1, 3, 6 on order 7's top sieve. Fill order 6 by
  8, 1, 4, 7, 2, 5, 9, 1, 6, 7, and double-tap "Next order".
- **Right answer:** order 7 opens as it was left, with 1117 mm of wire.
- **What it did:** it saved the top sieve as 1, 3, 6, 5, with 1079 mm left. A bare order 7 was anchored
  at notch 5. It strung the same stretch at 412 × 800, and none at 375 × 667.

### For the owner to decide

- **"Copied." can stand under a link that wasn't copied.** Open a link to Buttons whose weave is
  1, 3, 4, 8, 5. String 1, 4, 8, 5, start a shake, and press Share and "Copy the link" before it ends.
  The dialog then changes to the 284 mm link and still says "Copied.", while the clipboard has the
  301 mm one. Should the notice go when the link changes?
- **A link that's refused only because there are 20 orders leaves the address,** as README.md says.
  The page says to delete one first, but the player then has to find the link again, and isn't told
  so. Should the page keep that link, or say to open it again?
