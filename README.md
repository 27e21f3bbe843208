# String the Bead Sieve

A puzzle in a web page. A bead maker has a mixed batch, an empty hoop and very little wire. Stretch
one wire from notch to notch until every hole holds back the large glass beads, and then shake the
small ones through. There are ten orders, and the last four need two stacked sieves to separate
three sizes.

Click or drag from notch to notch, or use the arrow keys and Enter. Each hole shows the largest
circle that fits through it, and is flagged if it would leak. When none is, press Shake. Spare wire
earns stars, and Hint chalks in the best known weave. Your work is saved in the browser.

It's written in Stet, whose pages are experimental, and it has only been tried in Chromium.

    stet run --watch                  # serves it at http://127.0.0.1:8080 (needs Node 22.15)
    stet prove --thorough             # checks the proofs
    stet test --thorough --scripts    # runs the tests (needs Chromium)
    stet release                      # writes the site to site/dist

## What the brief left open

- **Must every hole pass the small beads?** No. Wires that cross always leave slivers, so a sieve is
  sound if no hole takes the size that it has to keep, and at least one takes the next size down.
- **An exact fit falls through,** and the wire has no thickness.
- **Measurements are on a grid.** The hoop is 100 mm across. Notches and the centers of circles are
  placed to 0.01 mm, and widths are rounded down to 0.1 mm, so an ideal 50 mm hole can read 49.9. A
  chink under 1 mm isn't counted as a hole. The smallest bead is 8 mm.
- **A notch can be used again, but the same stretch can't be strung twice.** Going back to the last
  notch unpicks it. Each stretch costs its length to the nearest millimeter, and stacked hoops share
  a spool.
- **An order is filled when a shake of sound sieves ends.** Beads that belong further down are
  steered toward a hole as the shake goes on. The others find a leak only by luck.
- **Whenever a shake ends, the line under the hoop says whether the order is filled,** whether the
  shake played out, was skipped, or ended at once for someone who asks for less motion. Changing the
  wire or the order calls a shake off, and puts the beads back in the tray with no result.
- **A refused stretch says why at once,** even during a shake or after one, and leaves the wire, the
  beads and the tally alone. The reason goes when a shake starts or ends, or when the wire, the sieve
  in hand or the order changes.
- **Three stars** need as little wire as the best weave that a computer search found. A shorter one
  may exist.

## The rules, and what's proved

The proofs are about the grid above, and about calls that return.

| Rule | Proved | Only tested |
|-|-|-|
| A bead passes a hole only if its circle fits inside it | A bead goes down a level just when its circle fits at the place that's tried. A circle that fits has no wire inside it, and doesn't cross the rim. No bead is ever below a sieve that has no room for it. (batch, geometry) | That the animation shows a bead falling at that same place, and that a shake gets all the small beads through |
| The page finds the largest circle in each hole | Every circle that's listed fits, in its own hole. No circle of 1 mm or more fits anywhere unless its hole is listed with one that's at least as wide. (survey, patch) | That the search ends, and that the circles, colors and flags are drawn from its answer |
| A sieve is judged on all its holes | It's called leaky just when there's somewhere that a kept bead fits. It's called sound just when there isn't, and the next size fits somewhere. No kept bead is ever below a sound sieve. (sieve, batch) | The number of leaks that's reported, and that the page fills an order by this judgment and not by the shake |
| Beads held and fallen add up to the batch, size by size | No bead is lost, gained or changed in size, and each size's tally adds up to its count. (batch) | That the table and both pictures show that tally |
| The wire is limited | The stretches never cost more than the spool holds, and the spool refuses a change only if they would. (job) | What each stretch costs, and where the notches are |

Everything else is only tested, including that each order can be filled, the stars, saving, Undo, and
the mouse, touch and keys. The survey is also compared with a plain ruler on generated weaves, and
generated sessions check that every shake gives its result and every refusal its reason. No test
listens to the sounds.

## The code

It's all in site/src, with each file's tests and styles beside it.

- **Rules,** which have no vars or views: geometry, patch, survey and sieve measure and judge the
  holes, with lemmas in inequalities. hoop, strand and job string the wire. batch keeps track of the
  beads. order, order_book, rating and logbook are the game round them.
- **Motion and shapes,** in floats, on which no rule depends: vector, outline, body and shake.
- **State:** bench, hand and shaker.
- **Views:** app, and the rest.

The page uses Stet's look, icons, tabs, dialog, tooltips, shortcuts, list_keys, undo and data_table.
It leaves out toasts, since a message about the wire belongs beside the hoop and has to stay until
the next move or shake.
