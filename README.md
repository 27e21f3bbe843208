# String the Bead Sieve

A puzzle in a web page. A bead maker has a mixed batch, an empty hoop and very little wire. Stretch
one wire from notch to notch until every hole holds back the large glass beads, and then shake the
small ones through. There are ten orders, and the last four need two stacked sieves to separate
three sizes. You can also write orders of your own, and dare a friend to use less wire.

Click or drag from notch to notch, or use the arrow keys and Enter. Each hole shows the largest
circle that fits through it, and is flagged if it would leak. When none is, press Shake. Spare wire
earns stars, and Hint chalks in the best known weave. Your work is saved in the browser.

It's written in Stet, whose pages are experimental, and it has only been tried in Chromium.

    stet run --watch                  # serves it at http://127.0.0.1:8080 (needs Node 22.15)
    stet prove --thorough             # checks the proofs
    stet test --thorough --scripts    # runs the tests (needs Chromium and Node)
    stet release                      # writes the site to site/dist

## Orders of your own

"New order" writes one, and "Share" passes it on in a link. These rules always hold:

- An own order's best weave fills it, wherever it came from, and never gets longer.
- No link fills an order, or changes anyone's wire or record.
- Changing a spool never fills an order, and never changes a record.
- A change of spool that's refused or canceled leaves everything that's saved as it was.
- In every order that can be made, a hole passes each of its sieve's two sizes just when that bead
  truly fits.

**An order has** a title of 1 to 40 characters once it's trimmed, two or three sizes of bead, a hoop
of 6, 8, 9, 10 or 12 even notches for each sieve, and a spool of 200 to 3000 mm. Each size is a whole
8 to 40 mm, is smaller than the last, and has 1 to 20 beads. Count × width × width, summed over the
sizes, is 6000 at most. Characters are Unicode code points, and titles are compared exactly. Nothing
checks that an order can be filled. With one of the ten in hand, the form starts from a plain
example with no title.

**Six pairs of hoop and size are refused,** where that hoop has to keep or drop that size. Each
allows a hole that the bead truly fits, with too little to spare for the grid to find. Turning the
hoop doesn't cure any of them. The form names the nearest sizes that the order's hoops can judge.

| Notches | Sizes refused | The hole that's misjudged |
|-|-|-|
| 6 | None | |
| 8 | 19 mm | 19.004 mm |
| 9 | 25 mm | Exactly 25 mm |
| 10 | 13, 20 and 25 mm | 13.004, 20.003 and exactly 25 mm |
| 12 | 25 mm | Exactly 25 mm |

- **Orders with the same title, beads, hoops and spool are one order.** Writing it again opens it,
  even for a player who has the full 20. Any other is then refused, from the form or a link.
- **The best weave** is set by the first fill, and replaced by a fill or a link with less wire. Until
  there is one, there are no star targets, Hint or Share. When it changes, any chalk is rubbed out.
- **"Next order" and the closing thanks go by the ten alone.** From an own order, the next is the
  first of the ten that's unfilled.
- **Delete** removes an order with its wire, record and best weave, and any tab that had it in hand
  goes to order 1. A move or a shake in a tab that slept through that doesn't bring it back.
- **"Change spool"** is the only way to edit an order. The order stays in hand and in its place, with
  its wire, record and best weave, and a link that was shared earlier is now for a different order.
  A new length calls off a shake, and takes away the reason for a refusal. Any other tab that had
  the order in hand goes to order 1.
- **A new spool is refused** if it isn't a whole 200 to 3000 mm, if it's shorter than the wire that's
  strung or than the best weave, or if it would make the order the same as another of the player's.
- **A spool may be shorter than the record,** where a link has brought a better weave. The stamp
  stays, and so does one star: an order has a star just when it has been filled.
- **Undo and Redo outlast a change of spool,** and don't take it back. A step that needs more wire
  than the spool now holds is refused with the shortfall, and can be taken once the spool is longer.
- **A link** has the order and its best weave after its `#`, so no server sees them. Whatever follows
  a `#` is taken for a link, and leaves the address whether it's accepted or refused. It's refused if
  it can't be read, if the form would refuse its order, or if its weave can't be strung whole or
  doesn't fill the order. That holds even if the player has the order already.

## Saving, and several tabs

Work on one order never costs another order, or its wire, record or best weave.

- **Each order is saved by itself,** under `logbook/` for the ten and `shelf/` for own orders. An own
  order's limits and best weave are checked whenever it's read.
- **If two tabs change the same order at once, the later save wins, whole.** "At once" is before the
  first tab's save has reached the second, which can take a few tenths of a second. The earlier
  change is then lost with no warning, even if it was a record, a best weave, a spool or a deletion.
  That's the one limit on the rules about best weaves, links and spools above.
- **If two tabs take the twentieth place at once, both orders are kept.** The list is then longer than
  20, by one for each extra tab, and no order can be added until it's under 20 again.
- **If two tabs make two orders the same at once,** by a change of spool, only the older is listed.
  The other comes back as it was when that one is deleted or gets another spool.
- **A reload keeps the order that its tab last opened.** A tab that hasn't opened one starts with the
  last that was opened in any.
- **What earlier versions saved,** under `logbook` and `shelf`, is read and never written. It stands
  for each order until that order is next saved, so a deleted one's old text stays there unseen.

## What the owner has decided

- **The weave that set a record isn't kept,** but only its length, unless it's an own order's best.
  Someone who clears a hoop, and then opens another order or reloads, can't get that weave back.
- **A record isn't checked when it's read.** It's taken on trust, even if it's more than the spool
  holds, or came from a sieve that would now be called leaky.
- **A damaged save starts afresh with no message,** so an own order that can't be read is gone. If
  it's saved over, its text is kept under `logbook.unread/` or `shelf.unread/`. An earlier version's
  save holds all the ten, or all the own orders, and they start afresh together.
- **Orders with different spools are never merged.** A friend's link for the old spool adds a second
  order, and its weave can't reach the one whose spool was changed.
- **"Copied." is about the link as it was when it was copied,** even if a shake that ends behind the
  dialog has since changed the one that's shown.
- **A link that's refused for want of room has to be opened again,** once an order has been deleted.
- **Work needn't outlast a browser that's killed,** which can lose a minute of moves.
- **A stack's third size may be held by a hole that has under 0.003 mm to spare.** That changes no
  color and no verdict.

## What the brief left open

- **Must every hole pass the small beads?** No. Wires that cross always leave slivers, so a sieve is
  sound if no hole takes the size that it has to keep, and at least one takes the next size down.
- **An exact fit falls through,** and the wire has no thickness.
- **Measurements are on a grid.** The hoop is 100 mm across. Notches and the centers of circles are
  placed to 0.01 mm, and widths are rounded down to 0.1 mm, so an ideal 50 mm hole can read 49.9. A
  chink under 1 mm isn't counted as a hole. The smallest bead is 8 mm.
- **No order may allow a hole that the grid misjudges.** A hole has to pass each of the two sizes
  that its sieve tells apart just when that bead truly fits. If a new hoop or bead fails
  close_calls.tests, turn the hoop a little.
- **A notch can be used again, but the same stretch can't be strung twice.** Going back to the last
  notch unpicks it. Each stretch costs its length to the nearest millimeter, and stacked hoops share
  a spool.
- **An order is filled when a shake of sound sieves ends.** Beads that belong further down are
  steered toward a hole as the shake goes on. The others find a leak only by luck.
- **Whenever a shake ends, the line under the hoop says whether the order is filled,** whether the
  shake played out, was skipped, or ended at once for someone who asks for less motion. Changing the
  wire, the spool or the order calls a shake off, and puts the beads back in the tray with no result.
- **A finger strings nothing until it lifts,** and the stretches that it would make are dashed in
  meanwhile. A second finger anywhere on the page calls them off, however late it lands, so a pinch
  never changes the wire, Undo, Redo or a shake. A mouse ties its first notch as it's pressed.
- **The second half of a double press never reaches the hoop,** if the first half was anywhere else.
  That's a press within half a second of the last, and within 10 px of it for a mouse or 40 px for a
  finger, or any that the system counts as a double click. Stet likewise drops one on a button that
  has just come up. Quick presses on one notch after another all count, and so do those on one tool.
- **A refused stretch says why at once,** even during a shake or after one, and leaves the wire, the
  beads and the tally alone. The reason goes when a shake starts or ends, or when the wire, the spool,
  the sieve in hand or the order changes.
- **The line under the hoop and the tools end within 150 px of it,** in any window that's at least
  280 px wide. The hoop is pinned beside a long list only where they fit in the window with it.
- **Tabs share their work.** If a tab slept while another changed its order's wire, its first move
  isn't made, and shows the newer wire instead. Undo lasts until the page is reloaded, another order
  is opened in this tab, or another tab changes this order's wire.
- **Three stars** need as little wire as the best weave that's known. For the ten, a computer search
  found it, and a shorter one may exist.

## The rules, and what's proved

These gaps apply to every row below.

- **No proof says what the page draws,** or that a step finishes, unless its row says so.
- **Wires' ends and circles' centers are on the grid.** Only a "true circle" can be anywhere.
- **The proofs about saved work cover one change at a time.** That the page stores each change, and
  never swaps in other work, is only tested. A record that's read back is taken on trust.

| Rule | Proved | Only tested |
|-|-|-|
| A bead passes a hole only if its circle fits inside it | A bead goes down a level just when its circle fits at the place that's tried. A circle that fits has no wire inside it, and doesn't cross the rim. No bead is ever below a sieve that has no room for it. (batch, geometry) | That the animation shows a bead at its true size, falling at that same place, and that a shake ends and gets all the small beads through |
| The page finds the largest circle in each hole | Every circle that's listed fits, in its own hole. No circle of 1 mm or more fits anywhere unless its hole is listed with one that's at least as wide. The search ends. No true circle is 0.115 mm wider than its hole's listed one, of which 0.1 mm is the rounding down. (survey, patch, true_circle) | That the circles, colors and flags are drawn from its answer |
| A sieve is judged on all its holes | It's called leaky just when there's somewhere that a kept bead fits, and each such hole is counted once. It's called sound just when there isn't, and the next size fits somewhere. It's always called leaky if a true circle 0.015 mm wider than the bead fits. (sieve, true_circle) | That in the ten orders and in any own order, neither that last 0.015 mm nor the rounding of the notches changes any verdict. The test goes through every hole that's so close |
| A lucky shake can't fill an order | A new player has no records, and only handing in an order's sieves sets one. That fills the order just when every sieve is sound, and the record is the least wire that has filled it. No shake of sound sieves drops a bead through the one that should keep it. (logbook, shelf, stack, shake) | That the page hands in the sieves when a shake ends and not before, and that the line under the hoop agrees |
| Beads held and fallen add up to the batch, size by size | No bead is lost, gained or changed in size, and each size's tally adds up to its count. A shake starts with its order's beads on its stack's top sieve, keeps those beads and sieves throughout, and moves no bead up. (batch, shake) | That the shake on show is of the sieves on the bench, and that the table and both pictures show its tally |
| The wire is limited | Each stretch costs its length to the nearest millimeter. The wire that's used counts every stretch on every hoop, and is never more than the spool holds. Unpicking, or changing ends, needs no more wire. (hoop, strand, job) | Where the notches are, and when the page says that the wire can go no further |
| A stretch is refused only for a reason | No stretch is ever strung twice. A tie succeeds just when the notch is there, the stretch is new and the wire reaches, and then adds just that stretch. Otherwise it changes nothing, and gives the right reason and shortfall. (strand, job) | The words for each reason, and when they come and go |
| Work that's saved comes back | Stringing the saved notches again gives the same wire. A saved weave that breaks a rule is strung up to the first notch that would be refused. A move is saved just when the saved wire is still what the tab says it last saw, and it leaves the other orders alone. Nothing else changes a saved wire, except deleting its order. (job, logbook, shelf) | Writing and reading the browser's storage, a second tab, that a tab says truly what it last saw, and Undo |
| Spare wire earns stars | Three go to as little wire as the best weave takes, two to anything up to halfway from there to the whole spool, and one to any other record, even if it's longer than the spool. An order with no record has none. (rating) | That the ten's best weaves fill them, and the stars that are drawn |
| Work on one order never costs another | The key that's chosen for an own order never holds a different one, as far as this tab has heard. Each own order that's read is on the shelf with its own wire, record and best weave, unless an earlier one is the same order. Each of the ten has its own save if there is one, and otherwise the earlier version's. (cabinet, shelf, logbook) | That a change writes just that key, with the right contents, and that tabs which save together choose different keys. The places in the list, and reading an earlier version's own orders. Every kind of save is merged with another tab's, and test/two_tabs.mjs races real tabs |
| An own order keeps to the limits | The check that the form and a link share accepts an order just when it's within the limits above and has no hoop and size on the code's list of refused pairs. No other order can be saved. (design) | That the list has just the six pairs above, that those are misjudged and no others are, the nearest sizes, reading the form's fields, the words of a refusal, and that the hoops get the notches that were asked for |
| An own order's best weave fills it, and never gets longer | A best weave can be strung whole from its spool, and leaves each sieve no room for its own size and room for the next. A fill or a link replaces it just when there was none or the new one uses less wire. While the order is kept, nothing removes or lengthens it. (shelf, survey) | That Hint, the stars and Share go by it, and what the line under the hoop says. A save that's changed by hand can hold a longer weave, so long as that fills the order |
| No link fills an order, or changes a wire or a record | Taking in a link's order and weave changes no own order's wire or record. It succeeds just when the weave fills the order and the player has that order or room for another. Otherwise it changes nothing. (shelf) | Writing and reading the link. That the page only takes it in and opens its order, and so leaves the ten alone |
| A player keeps 20 orders | No one change takes the list over 20, or lengthens it if it's over already, and none is there twice. A new one is refused just when there are 20 or more. One that's written goes last, with no wire, record or best weave. Deleting one takes all three, and leaves the rest as they were. A move or a fill doesn't bring it back. (shelf) | The list, that Delete asks first, and that every tab goes to order 1 |
| Changing a spool keeps the wire, the record and the best weave | It succeeds just when the order is there, the length is 200 to 3000 mm and holds both the best weave and the wire as it's measured, and no other order would be the same. Every own order keeps its place, wire, record and best weave, so the change fills none. The wire that was on the hoops can be strung whole from the new spool, and the best weave still fills the order. A refusal, or the same length, leaves the own orders as they were. (shelf, design, job) | That the wire isn't measured too long, which would refuse a spool that holds it. Reading the field, the reason and length that a refusal gives, Cancel and Escape, that a refusal leaves the rest of what's saved alone, that the order stays in hand, the shake, Undo and Redo, and other tabs |

Two things are checked on every call, and not proved: that the sieves being judged have the wire
that's strung (`Stack.new`), and that a changed wire stays on its own hoop (`Job.restring`).

An own order's limits and best weave are also checked whenever its save is read. So a change to the
geometry or to the rules of stringing could make people's own orders unreadable, and `stet check`
stops one until it's been accepted. That checking a best weave always finishes is only tested.

Everything else is only tested, including the mouse, touch and keys. The survey is also compared with
a plain ruler on generated weaves, and generated sessions check that every shake gives its result and
every refusal its reason. No test listens to the sounds.

## The code

It's all in site/src, with each file's tests and styles beside it. test/ drives the built site.

- **Rules,** which have no vars or views: geometry, patch, survey and sieve measure and judge the
  holes, and true_circle bounds their error, with lemmas in inequalities. hoop, strand and job string
  the wire, and stack pairs a job with its sieves. batch keeps track of the beads. order, order_book,
  rating and logbook are the game round them. design has the limits on an own order, shelf keeps
  those orders, cabinet lays them out for saving, and link writes and reads what's shared.
- **Motion and shapes:** vector, outline, body and shake. No rule depends on their floats.
- **State:** bench, hand, double_press, shaker and link_opener. saves has the work that's saved, and folder its keys.
- **Views:** app, and the rest.

The page uses Stet's look, icons, tabs, dialog, tooltips, shortcuts, list_keys, undo and data_table.
It leaves out toasts, since a message about the wire belongs beside the hoop and has to stay until
the next move or shake. A refused link gets a dialog, so that it isn't missed as the page opens.
It leaves out `storage.records`, which is read a moment late, so a tab that slept couldn't catch up
before its move.
