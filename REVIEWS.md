# Reviews

## 2027-01-09, at 6b18244

"Buttons" has 3 beads of 36 mm and 9 of 12 mm, 8 notches and a 400 mm spool. "Toggles" is the same
with another title. A link to either carries the weave 1, 4, 8, 5.

**Tried,** on the built site in Chromium, with real tabs, clicks, keys and touch:

- Spools at each limit, and odd ways to type one. Odd titles, and a link with 200,000 notches.
- Keys and links while a dialog is open, double clicks at a dozen window sizes, full storage, a
  damaged save, Back to a page whose spool was changed meanwhile, and tabs that save together.
- About 1,900 random steps in two tabs, with 293 tries at a new spool and 225 shakes, against a
  model with its own geometry. The verdicts, wire, Undo, records, targets and stars all agreed.
- In a test, 1,113 shakes of crowded own orders whose beads only just fit. All sorted their batch.

### Bugs, worst first

**1. When two tabs save at about the same moment, one's order or record is lost, with no warning.**
The two needn't be working on the same order. This was seen in real tabs of one browser profile.

- **Input:** in a fresh browser, open links to Buttons and to Toggles in two new tabs at once, as
  "Open all" does for bookmarks.
- **Right answer:** both are listed, each in hand in its tab. Both links are good and there's room,
  and README.md says that tabs share their work.
- **What it did:** in 8 of 10 tries, only one was listed. With three links, 7 of 8 tries lost one or
  two. A tab that loses shows order 1 with no message, and its link has already left the address.
  Tabs that started 50 ms apart lost nothing.

It can take a record too, though a player would have to be unlucky.

- **Input:** write Buttons, string 1, 3, 4, 8, 5, and start a shake. Open the link to Toggles in a
  second tab, and skip the shake 20 or 30 ms later.
- **Right answer:** Buttons is stamped 301 mm and has a best weave. README.md says that no link
  changes anyone's record, and that nothing removes a best weave.
- **What it did:** Buttons had no stamp or stars, then or after a reload. The line under the hoop said
  "Order filled with 301 mm of wire. It can be done with 301 mm less." At 40 and 50 ms, Toggles was
  lost instead. With 15 more orders saved, one or the other was lost at every gap from 0 to 70 ms.

**2. A double click on a dialog's button can string wire on the hoop behind it.** It depends on the
window's size, and Undo takes it back.

- **Input:** in a window whose page is 1366 × 650, write Buttons with a 600 mm spool, and fill it by
  1, 3, 4, 8, 5. Press "Change spool", type 500, and double-click "Use this spool".
- **Right answer:** the wire is as it was, with 199 mm left. The form itself says that the order keeps
  its wire.
- **What it did:** it saved the wire as 1, 3, 4, 8, 5, 4, with 161 mm left. At 1280 × 600, a double
  click on "Delete the order" also anchored order 1's wire at notch 3. On a phone of 360 × 640, a
  double tap on "Write the order" anchored the new order's.

### For the owner to decide

README.md allows each of these, and each was seen.

- **One damaged own order hides them all, with no message.** With Toggles' title blanked in the save,
  a filled Buttons was gone too. The old text is kept, but the page can't bring it back. You accepted
  this for the ten, where the orders themselves survive. Should the page say so, or keep the rest?
- **A filled order can show no stars.** Open the link to Buttons, fill it by 1, 3, 6, 2, 7, clear it,
  and change the spool to 300. It's stamped "Filled with 355 mm", with three empty stars, and the form
  gave no warning. Should that be refused, or keep one star?
- **A friend's better weave can't reach an order whose spool has changed.** Fill Buttons, change its
  spool to 340, and open a link for the 400 mm one. That adds a second Buttons, as the ticket asks.
  Changing that one to 340 is refused with "choose another length, or delete that one first", and
  deleting it would lose the player's record. The list doesn't show which spool each has.
