// The player's own orders, each with its wire, its record and its best weave. They're saved apart
// from the logbook, so nothing here can touch the ten.
import json { Json }
import ./design { Design, Draft, order_of, with_spool }
import ./job { Job, a_job_moves_to_another_spool, wire_taken_mm }
import ./logbook { Entry }
import ./order { Order }
import ./stack { sorts_its_batch }
import ./survey { finds_room }

pub const most_orders = 20

pub type Rejection = shelf_is_full(count: Int) | cant_be_strung | doesnt_fill

pub type SpoolRefusal =
  | order_is_gone
  | out_of_range
  | shorter_than_wire(mm: Int)
  | shorter_than_best(mm: Int)
  | same_as_another

// All that's known of one design: the player's wire and record, and the best weave.
pub data Card { entry: Entry = Entry {}, best_weaves: List<List<Int>> = [] }
pub Card is Json

// One order, as it's saved. Its claim is also checked when it's read.
pub type OwnOrder { pub readonly design: Design, card: Card }
  claim @card.best_weaves.is_empty() or fills(@design, @card.best_weaves)

pub OwnOrder is Json

pub fn OwnOrder.new(design: Design, card: Card) -> OwnOrder {
  proved require card.best_weaves.is_empty() or fills(design, card.best_weaves)

  OwnOrder { design, card }
}

// The oldest order comes first.
pub type Shelf { cards: Map<Design, Card> = Map() }
  // A best weave always fills its order.
  claim every design, card in @cards {
    card.best_weaves.is_empty() or fills(design, card.best_weaves)
  }
  // No change takes it over the limit, though tabs that take the last place together all keep
  // theirs.
  claim every method { @cards.size <= max(old @cards.size, most_orders) }
  // While an order is kept, its best weave is never lost, and never gets longer.
  claim every method {
    every design: Design {
      if @has(design) and (old self).best_weave_mm(design) is some(before) {
        @best_weave_mm(design) is some(now) and now <= before
      }
    }
  }
  // Only a delivery sets a record, and only a save strings a wire. So a link does neither.
  // A change of spool moves both to the new design, and claims that they arrive as they were.
  claim every method except [deliver, delete, change_spool] {
    every design: Design {
      @entry(design).record_mm == (old self).entry(design).record_mm
    }
  }
  claim every method except [save_weaves, delete, change_spool] {
    every design: Design { @entry(design).weaves == (old self).entry(design).weaves }
  }

fn strung(design: Design, weaves: [List<Int>]) -> Job { Job.restore(order_of(design), weaves) }

// Whether these weaves can be strung whole, by the usual rules, and then sort the batch.
pub fn fills(design: Design, weaves: [List<Int>]) -> Bool {
  claim result
    == (strung(design, weaves).weaves() == weaves and sorts_its_batch(strung(design, weaves)))

  job = strung(design, weaves)
  if job.weaves() != weaves { return false }
  for level, strand in job.strands {
    (wires, lots) = (strand.wires(), job.order.lots)
    if finds_room(wires, lots[level].width) { return false }
    if not finds_room(wires, lots[level + 1].width) { return false }
  }

  true
}

pub fn Shelf.new() -> Shelf {
  claim result.designs().is_empty()

  Shelf {}
}

// If two have the same design, the first is on the shelf.
pub fn Shelf.of(orders: [OwnOrder]) -> Shelf {
  claim every design: Design {
    result.cards.get(design) == orders.first_where(order => order.design == design)?.card
  }

  var cards = Map<Design, Card>()
  for order in orders {
    if not cards.has(order.design) { cards[order.design] = order.card }
  }

  Shelf { cards }
}

pub fn Shelf.own_order(self, design: Design) -> OwnOrder? {
  card = try @cards.get(design)
  OwnOrder { design, card }
}

pub fn Shelf.designs(self) -> List<Design> { @cards.keys() }
pub fn Shelf.has(self, design: Design) -> Bool { @cards.has(design) }
pub fn Shelf.card(self, design: Design) -> Card { @cards.get(design) else Card {} }
pub fn Shelf.entry(self, design: Design) -> Entry { @card(design).entry }

pub fn Shelf.orders(self) -> List<Order> {
  @cards.map((design, card) => order_of(design, card.best_weaves))
}

// The wire that the order's best weave takes, if it has one.
pub fn Shelf.best_weave_mm(self, design: Design) -> Int? {
  claim if @cards.get(design) is some(card) and not card.best_weaves.is_empty() {
    result == Job.restore(order_of(design), card.best_weaves).used_mm()
  } else {
    result is none
  }

  weaves = @card(design).best_weaves
  if weaves.is_empty() { none } else { wire_taken_mm(order_of(design), weaves) }
}

spec fn Shelf.leaves_the_others(self, before: Shelf, design: Design) -> Bool {
  every other: Design {
    other == design or @cards.get(other) == before.cards.get(other)
  }
}

// An order that's here already is left as it is.
pub fn Shelf.add(edit self, design: Design) {
  spec is_new = not (old self).has(design)
  claim fails == (is_new and old @cards.size >= 20)
  claim if succeeds and is_new {
    @designs() == (old self).designs() + [design] and @card(design) == Card {}
  } else {
    identical(self, old self)
  }

  claim @leaves_the_others(old self, design)

  if @has(design) { return }
  if @cards.size >= most_orders { fail Rejection.shelf_is_full(@cards.size) }
  @cards[design] = Card {}
}

// Takes in what a link carries. Nothing about its weaves is trusted.
pub fn Shelf.receive(edit self, design: Design, weaves: [List<Int>]) {
  claim succeeds == (fills(design, weaves) and ((old self).has(design) or old @cards.size < 20))
  claim if fails { identical(self, old self) } else { @has_the_better(old self, design, weaves) }
  claim @leaves_the_others(old self, design)

  if strung(design, weaves).weaves() != weaves { fail Rejection.cant_be_strung }
  if not fills(design, weaves) { fail Rejection.doesnt_fill }
  @add(design)
  @offer(design, weaves)
}

// Fills the order if these weaves do, and keeps the least wire as its record. An order that was
// deleted in another tab stays deleted.
pub fn Shelf.deliver(edit self, design: Design, weaves: [List<Int>]) {
  spec used_mm = strung(design, weaves).used_mm()
  claim if (old self).has(design) and fills(design, weaves) {
    @entry(design).record_mm == min(used_mm, (old self).entry(design).record_mm else used_mm)
      and @has_the_better(old self, design, weaves)
  } else {
    identical(self, old self)
  }

  claim @leaves_the_others(old self, design)

  if not @has(design) or not fills(design, weaves) { return }
  wire_mm = strung(design, weaves).used_mm()
  @cards[design].entry.record_mm = min(wire_mm, @entry(design).record_mm else wire_mm)
  @offer(design, weaves)
}

// These weaves are now the best if there was none or they use less wire. A tie leaves the old one.
spec fn Shelf.has_the_better(self, before: Shelf, design: Design, weaves: [List<Int>]) -> Bool {
  is_beaten = before.best_weave_mm(design) is some(mm) and mm <= strung(design, weaves).used_mm()
  @has(design)
    and @card(design).best_weaves
      == if is_beaten { before.card(design).best_weaves } else { weaves }
}

fn Shelf.offer(edit self, design: Design, weaves: [List<Int>]) {
  proved require @has(design) and fills(design, weaves)

  if @best_weave_mm(design) is some(mm) and mm <= strung(design, weaves).used_mm() { return }
  @cards[design].best_weaves = weaves
}

// As in the logbook, a tab that slept mustn't replace work that it hasn't seen.
pub fn Shelf.save_weaves(edit self, design: Design, weaves: [List<Int>], seen: [List<Int>]) {
  claim if (old self).has(design) and (old self).entry(design).weaves == seen {
    @entry(design).weaves == weaves
      and @card(design).best_weaves == (old self).card(design).best_weaves
  } else {
    identical(self, old self)
  }

  claim @leaves_the_others(old self, design)

  if @has(design) and @entry(design).weaves == seen { @cards[design].entry.weaves = weaves }
}

// The wire that's on the order's hoops.
fn Shelf.wire_mm(self, design: Design) -> Int { strung(design, @entry(design).weaves).used_mm() }

// Gives an order another spool, and returns the design that it goes by from now on.
pub fn Shelf.change_spool(edit self, design: Design, spool_mm: Int) -> Design {
  spec before = old self
  spec wanted = Draft { ..design, spool_mm }
  claim succeeds
    == (before.has(design)
      and 200 <= spool_mm <= 3000
      and before.wire_mm(design) <= spool_mm
      and (before.best_weave_mm(design) else 0) <= spool_mm
      and (wanted == design or every other, _ in before.cards { other != wanted }))
  claim if fails or wanted == design { identical(self, before) }

  // Every order keeps its place, its wire, its record and its best weave.
  claim @cards.values() == before.cards.values()
  claim if succeeds {
    result == wanted
      and @designs() == before.designs().map(other => if other == design { result } else { other })
      and @card(result) == before.card(design)
  }

  // No wire comes off a hoop for want of spool.
  spec weaves = before.entry(design).weaves
  claim if succeeds {
    strung(result, strung(design, weaves).weaves()).strands == strung(design, weaves).strands
  }

  if not @has(design) { fail SpoolRefusal.order_is_gone }
  changed = with_spool(design, spool_mm) else fail SpoolRefusal.out_of_range
  if changed == design { return changed }

  // The refusal names the longer of the two, since the spool has to hold both.
  (wire_mm, best_weave_mm) = (@wire_mm(design), @best_weave_mm(design) else 0)
  if spool_mm < wire_mm and best_weave_mm < wire_mm { fail SpoolRefusal.shorter_than_wire(wire_mm) }
  best = @card(design).best_weaves
  is_still_filled = best.is_empty() or fills(changed, best)
  proof a_weave_outlasts_its_spool(design, changed, best)
  proof a_weave_takes_the_same_wire(design, changed, best)
  if not is_still_filled { fail SpoolRefusal.shorter_than_best(best_weave_mm) }
  prove best.is_empty() or best_weave_mm == strung(design, best).used_mm()
  prove best_weave_mm <= changed.spool_mm
  if @has(changed) { fail SpoolRefusal.same_as_another }

  proof a_weave_outlasts_its_spool(design, changed, weaves)
  @cards = refiled(@cards, design, changed)
  changed
}

// Any spool that holds a weave strings it the same, and so it fills the order as it did.
proof fn a_weave_outlasts_its_spool(design: Design, changed: Design, weaves: [List<Int>]) {
  require changed.beads == design.beads and changed.hoops == design.hoops

  spec job = strung(design, weaves)
  claim if job.used_mm() <= changed.spool_mm {
    strung(changed, job.weaves()).strands == job.strands
      and (not fills(design, weaves) or fills(changed, weaves))
  }

  if job.used_mm() <= changed.spool_mm { a_job_moves_to_another_spool(job, order_of(changed)) }
}

// So a spool that strings a weave whole can't be shorter than that weave was.
proof fn a_weave_takes_the_same_wire(design: Design, changed: Design, weaves: [List<Int>]) {
  require changed.hoops == design.hoops

  spec job = strung(design, weaves)
  spec moved = strung(changed, weaves)
  claim if job.weaves() == moved.weaves() {
    job.strands == moved.strands and job.used_mm() <= changed.spool_mm
  }
}

// The same cards in the same order, with one of them under a new design.
fn refiled(cards: Map<Design, Card>, from: Design, to: Design) -> Map<Design, Card> {
  proved require cards.has(from) and not cards.has(to)
  claim result.values() == cards.values()
  claim result.keys() == cards.keys().map(design => if design == from { to } else { design })
  claim result.get(to) == cards.get(from) and not result.has(from)
  claim every other: Design {
    other == from or other == to or result.get(other) == cards.get(other)
  }

  var moved = Map<Design, Card>()
  for at in 0..cards.size {
    invariant moved.size == at
    invariant every i in 0..at {
      moved.key_at(i) == (if cards.key_at(i) == from { to } else { cards.key_at(i) })
        and moved.value_at(i) == cards.value_at(i)
    }

    design = cards.key_at(at)
    moved[if design == from { to } else { design }] = cards.value_at(at)
  }

  moved
}

pub fn Shelf.delete(edit self, design: Design) {
  claim not @has(design) and @leaves_the_others(old self, design)

  // The rest stay in their order.
  claim @cards.entry_list() == (old @cards).entry_list().filter(row => row.key != design)

  @cards.retain((other, _) => other != design)
}
