# String the Bead Sieve

This is a puzzle in a web page. A bead maker has a mixed batch, an empty hoop and very little wire.
You stretch one wire from notch to notch until every hole holds back the large glass beads, and then
you shake the small ones through. There are ten orders, and the last four need two stacked sieves to
separate three sizes. You can also write orders of your own, and dare a friend to use less wire.

## Running it

It's written in Stet, whose pages are experimental, and it has only been tried in Chromium.

    stet run --watch                  # serves it at http://127.0.0.1:8080 (needs Node 22.15)
    stet prove --thorough             # checks the proofs
    stet test --thorough --scripts    # runs the tests (needs Chromium and Node)
    stet release                      # writes the site to site/dist

## Filling an order

The page first opens on "The baker's curtain". It asks you to keep 3 amber beads of 34 mm and drop 9
cobalt ones of 14 mm, and gives you 480 mm of wire.

1. Click notches 1, 3, 5 and 1 to make a triangle. Each hole shows the largest circle that fits
   through it, and the line under the hoop says "1 hole would leak the 34 mm amber."
2. Click notch 4 to cut that hole in two. The line now says "Every hole holds the 34 mm amber, and
   the cobalt can fall."
3. Press Shake. When the beads settle, it says "Order filled with 361 mm of wire." You earn three
   stars, and "Next order" takes you on.

You can also drag from notch to notch, or use the arrow keys and Enter. Hint chalks in the best
weave, "New order" writes an order of your own, and "Share" passes that on in a link. Your work is
saved in the browser.

A *weave* is the route that a wire takes. An order's *best weave* is the shortest that's known to
fill it, whoever found it. Your *record* is the least wire that you have filled it with.

## What's proved, and what's only tested

In short, the judging of holes, the count of the beads, the limit on the wire and the rules for
changing saved work are proved. What the page draws, and what it writes to the browser, is only tested.

No proof says that a step finishes, unless that's said below. The proofs put wires' ends and circles'
centers on a grid, and only a "true circle" can be anywhere. Those about saved work cover one change
at a time. The files that have the claims are in parentheses.

**Holes** (geometry, patch, survey, sieve, true_circle). It's proved that the search ends, and finds
the largest circle in every hole of 1 mm or more. That circle has no wire inside it and doesn't
cross the rim. No true circle is 0.115 mm wider, of which 0.1 mm is the rounding down. A sieve is
called leaky just when a bead that it has to keep fits somewhere, and each such hole is counted
once. It's called sound just when none does, and the next size fits somewhere. It's always called
leaky if a true circle 0.015 mm wider than the bead fits.

It's only tested that neither that last 0.015 mm nor the rounding of the notches changes a verdict,
in the ten or in any own order. That test goes through every hole that's so close.

**Beads** (batch, shake). It's proved that a bead goes down just when its circle fits at the place
that's tried, so none is ever below a sieve that has no room for it. No bead is lost, gained, changed
in size or moved up, and each size's tally adds up to its count. A shake starts with its order's
beads on the top sieve, and keeps those beads and sieves throughout.

It's only tested that a shake ends, gets all the small beads through, and is of the sieves on the
bench, and that the pictures and the table show it truly.

**Wire** (hoop, strand, job). It's proved that each stretch costs its length to the nearest
millimeter, and that all the stretches together never take more than the spool holds. A tie succeeds
just when the notch is there, the stretch is new and the wire reaches, and then adds just that
stretch. Otherwise it changes nothing, and gives the right reason and shortfall. Unpicking or
changing ends needs no more wire.

Where the notches are, Undo, and when the page says that the wire can go no further are only tested.

**Records and stars** (logbook, shelf, stack, shake, rating). It's proved that a new player has no
records, and that only handing in an order's sieves sets one. That fills the order just when every
sieve is sound, however the beads fell, and the record is the least wire that has filled it. No
shake of sound sieves drops a bead through the one that should keep it. Stars follow the rule below.

It's only tested that the page hands in the sieves when a shake ends and not before, and that the
ten's best weaves fill them.

**Own orders** (design, shelf). It's proved that the form and a link accept a design just when it's
within the limits and has no hoop and size on the code's list of refused pairs, and that no other can
be saved. No order is kept twice, no one change lengthens the list past 20, and a new order is refused
just when there are 20 or more. One that's written goes last, with no wire, record or best weave.
Deleting one takes all three and leaves the other orders alone, and no move or fill brings it back.

It's only tested that the list has just the six pairs below, that those are the ones that would be
misjudged, and that the hoops get the notches that were asked for.

**Best weaves and links** (shelf, survey). It's proved that an own order's best weave can be strung
whole and fills the order. A fill or a link replaces it just when there was none or the new one is
shorter, and nothing removes or lengthens it while the order is kept. Taking in a link changes no own
order's wire or record. It succeeds just when its weave fills the order and the player has that
order or room for it, and otherwise it changes nothing.

Writing and reading a link are only tested. So is that a link leaves the ten alone, that checking a
weave finishes, and that Hint, the stars and Share go by the best weave. A save that's changed by
hand can hold a longer best weave, so long as that fills the order.

**Changing a spool** (shelf, design, job). It's proved that a change is accepted just when the rule
below allows it, going by the wire as it's measured. Every own order keeps its place, wire, record
and best weave. The wire can still be strung whole, and the best weave still fills the order. A
refusal, or the same length, leaves the own orders as they were.

It's only tested that the wire isn't measured too long, and that a refusal gives the right reason and
leaves the rest of what's saved alone.

**Saving** (job, logbook, shelf, drawer, old_format). It's proved that stringing the saved notches
again gives the same wire, and that a weave which breaks a rule is strung up to the first notch that
would be refused. A move is saved just when the saved wire is what the tab says it last saw, and it
leaves the other orders alone. Nothing else changes a saved wire, except deleting its order. The key
that's chosen for an own order never holds a different one, as far as the tab has heard. Each own
order that's read keeps its wire, record and best weave, unless an earlier one is the same order.
Each key has today's save if there is one, and otherwise the earlier version's.

It's only tested that the page stores each change under the right key, never swaps in other work,
says truly what it last saw, and keeps the list in order. So is reading an earlier version's own
orders, and that tabs which save together choose different keys. Every kind of save is merged with
another tab's, and test/two_tabs.mjs races real tabs.

**Two things are checked on every call,** and not proved. The sieves being judged have the wire
that's strung (`Stack.new`), and a changed wire stays on its own hoop (`Job.restring`).

**Everything else is only tested,** including the forms, the wording, the mouse, touch and keys. The
survey is compared with a plain ruler on generated weaves, and generated sessions check that every
shake gives its result and every refusal its reason. No test listens to the sounds.

## The rules

### What must always hold

- A bead passes a hole only if its circle fits inside it.
- A sieve is judged on all its holes, so a lucky shake can't hide a leak.
- Beads held and beads fallen add up to the batch, size by size.
- In every order that can be made, a hole passes each of its sieve's two sizes just when that bead
  truly fits.
- An order has a star just when it has been filled.
- Work on one order never costs another order, or its wire, record or best weave.
- An own order's best weave fills it, wherever it came from, and never gets longer.
- No link fills an order, or changes anyone's wire or record.
- Changing a spool never fills an order, and never changes a record. A change that's refused or
  canceled leaves everything that's saved as it was.

The last three have one limit, which is [two tabs that change the same order at once](#several-tabs).

### Holes

- A sieve is sound if no hole takes the size that it has to keep, and at least one takes the next
  size down. The rest needn't, since wires that cross always leave slivers.
- An exact fit falls through, and the wire has no thickness.
- The hoop is 100 mm across. Notches and the centers of circles are placed to 0.01 mm, and widths are
  rounded down to 0.1 mm, so an ideal 50 mm hole can read 49.9. A chink under 1 mm isn't counted as a
  hole, and the smallest bead is 8 mm.
- A stack's third size may be held by a hole that has under 0.003 mm to spare. That changes no color
  and no verdict.

### Wire and Undo

- A notch can be used again, but the same stretch can't be strung twice. Going back to the last notch
  unpicks it.
- Each stretch costs its length to the nearest millimeter, and stacked hoops share a spool.
- A refused stretch says why at once, even during a shake or after one, and leaves the wire, the
  beads and the tally alone. The reason goes when a shake starts or ends, or when the wire, the spool,
  the sieve in hand or the order changes.
- Undo and Redo last until the page is reloaded, another order is opened in this tab, or another tab
  changes this order's wire. They outlast a change of spool, and don't take it back. A step that needs
  more wire than the spool now holds is refused with the shortfall, until the spool is long enough.

### Shaking

- An order is filled when a shake of sound sieves ends. Beads that belong further down are steered
  toward a hole as the shake goes on, and the others find a leak only by luck.
- Whenever a shake ends, the line under the hoop says whether the order is filled. It may have played
  out, been skipped, or ended at once for someone who asks for less motion.
- Changing the wire, the spool or the order calls a shake off, and puts the beads back in the tray
  with no result.

### Records, best weaves and stars

- A record is only a length. Unless its weave is an own order's best, someone who clears the hoop and
  then opens another order or reloads can't get that weave back.
- A record is taken on trust when it's read, even if it's more than the spool holds, or came from a
  sieve that would now be called leaky.
- The ten's best weaves were found by a computer search, and shorter ones may exist.
- An own order's best weave is set by its first fill, and replaced by a fill or a link with less
  wire, which rubs out any chalk. Until there is one, there are no star targets, Hint or Share.
- Three stars need as little wire as the best weave, and two go to anything up to halfway from there
  to the whole spool. Any other record earns one, even if it's longer than the spool.
- "Next order" and the closing thanks go by the ten alone. From an own order, the next is the first
  of the ten that's unfilled.

### Orders of your own

- An order has a title of 1 to 40 Unicode code points once it's trimmed, two or three sizes of bead,
  a hoop of 6, 8, 9, 10 or 12 even notches for each sieve, and a spool of a whole 200 to 3000 mm.
  Nothing checks that it can be filled.
- Each size is a whole 8 to 40 mm, is smaller than the last, and has 1 to 20 beads. Count × width ×
  width, summed over the sizes, is 6000 at most.
- The form starts from the order in hand if that's the player's own, and otherwise from a plain
  example with no title.
- Orders with exactly the same title, beads, hoops and spool are one order, and writing it again
  opens it. Orders with different spools are never merged.
- A player keeps 20 orders. Any other is then refused, from the form or a link, though one of the 20
  can still be opened in either way.
- Delete asks first, and removes an order with its wire, record and best weave.
- Six pairs of hoop and size are refused, where that hoop has to keep or drop that size. Each allows
  a hole that the bead truly fits, with too little to spare for the grid to find, however the hoop is
  turned. The form names the nearest sizes that the order's hoops can judge.

| Notches | Sizes refused | The hole that's misjudged |
|-|-|-|
| 8 | 19 mm | 19.004 mm |
| 9 | 25 mm | Exactly 25 mm |
| 10 | 13, 20 and 25 mm | 13.004, 20.003 and exactly 25 mm |
| 12 | 25 mm | Exactly 25 mm |

### Changing a spool

- "Change spool" is the only way to edit an own order. The order stays in hand and in its place, with
  its wire, record and best weave.
- A new spool is refused if it's outside the limits, if it's shorter than the wire that's strung or
  than the best weave, or if it would make the order the same as another of the player's.
- It may be shorter than the record, where a link has brought a better weave, and the stamp stays.
- A link for the old spool is now for a different order. It adds a second one, and its weave can't
  reach the one that was changed.

### Links

- A link has the order and its best weave after its `#`, so no server sees them. Whatever follows a
  `#` is taken for a link, and leaves the address whether it's accepted or refused. So one that's
  refused for want of room has to be opened again, once an order has been deleted.
- A link is refused if it can't be read, if the form would refuse its order, or if its weave can't be
  strung whole or doesn't fill the order. That holds even if the player has the order already.
- "Copied." is about the link as it was when it was copied, even if a shake that ends behind the
  dialog has since changed the one that's shown.

### Saving

- Each order is saved by itself, under `logbook/` for the ten and `shelf/` for own orders. An own
  order's limits and best weave are checked whenever it's read.
- A damaged save starts afresh with no message, so an own order that can't be read is gone. If it's
  saved over, its text is kept under `logbook.unread/` or `shelf.unread/`.
- Work needn't outlast a browser that's killed, which can lose a minute of moves.
- The earlier version saved all the ten under `logbook`, and all own orders under `shelf`. Those are
  read and never written. They stand for each order until it's next saved, so a deleted one's old
  text stays there unseen. If one is damaged, all its orders start afresh together.

### Several tabs

- Tabs share their work. A reload keeps the order that its tab last opened, and a tab that hasn't
  opened one starts with the last that was opened in any.
- When an order is deleted, any tab that had it in hand goes to order 1. So does any other tab when
  its spool is changed.
- If a tab slept while another changed its order's wire, its first move isn't made, and shows the
  newer wire instead. If it slept through a deletion, no move or shake brings the order back.
- If two tabs change the same order at once, the later save wins, whole. "At once" is before the
  first tab's save has reached the second, which can take a few tenths of a second. The earlier
  change is lost with no warning, even if it was a record, a best weave, a spool or a deletion.
- If two tabs take the twentieth place at once, both orders are kept. The list is then longer than
  20, by one for each extra tab, and no order can be added until it's under 20 again.
- If two tabs make two orders the same at once, by a change of spool, only the older is listed. The
  other comes back as it was when that one is deleted or gets another spool.

### Mouse, touch and layout

- A mouse ties its first notch as it's pressed. A finger strings nothing until it lifts, and the
  stretches that it would make are dashed in meanwhile. A second finger anywhere on the page calls
  them off, however late it lands, so a pinch never changes the wire, Undo, Redo or a shake.
- The second half of a double press never reaches the hoop, if the first half was anywhere else.
  That's a press within half a second of the last, and within 10 px of it for a mouse or 40 px for a
  finger, or any that the system counts as a double click. Stet likewise drops one on a button that
  has just come up. Quick presses on one notch after another all count, and so do those on one tool.
- The line under the hoop and the tools end within 150 px of it, in any window that's at least 280 px
  wide. The hoop is pinned beside a long list only where they fit in the window with it.

## The code

It's all in site/src, with each file's tests and styles beside it.

- **The rules** have no vars or views. geometry, patch, survey and sieve measure and judge the holes,
  and true_circle bounds their error, with lemmas in inequalities. hoop, strand and job string the
  wire, stack pairs a job with its sieves, and batch keeps track of the beads. order, order_book,
  rating and logbook are the game round them. design has the limits on an own order, shelf keeps
  those orders, and link writes and reads what's shared.
- **Saving** starts at saves, which lists the keys. drawer chooses an own order's key and place, and
  folder reads and writes the browser's storage. The earlier version is in old_saves and old_format.
- **The page's state** starts at bench, which has the order and the sieve in hand. moves changes the
  wire and has Undo, desk opens and edits orders, delivery hands them in, and other_tabs answers
  another tab's save. hand follows the pointer, shaker plays a shake, and link_opener opens a link.
- **Motion and shapes** are in vector, outline, body and shake. No rule depends on their floats.
- **The views** are app and the rest, apart from wording, fields and sound, which they share.
- **The tests** share sample orders in helpers, steps on the page in playing, saves to start from in
  seeds, and changes to a shelf in shelf_steps. The scripts in test/ drive the built site.

A change to the geometry or to the rules of stringing could make people's own orders unreadable, so
`stet check` stops one until it's been accepted. If a new hoop or bead for the ten fails
close_calls.tests, turn the hoop a little. Spec functions and slow models stay apart from the code
that they check, however alike they look.

The page uses Stet's look, icons, tabs, dialog, tooltips, shortcuts, list_keys, undo and data_table.
It leaves out toasts, since a message about the wire belongs beside the hoop and has to stay until
the next move or shake. A refused link gets a dialog, so that it isn't missed as the page opens. It
leaves out `storage.records`, which is read a moment late, so a tab that slept couldn't catch up
before its move.
