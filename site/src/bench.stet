// The state of the workbench: which order and hoop are in hand, and how they're strung.
import extra/undo { History }
import ./design { Design, id_of, longest_spool_mm }
import ./hoop { length_mm }
import ./job { Job }
import ./logbook { Entry }
import ./order { Order }
import ./order_book { orders }
import ./rating
import ./saves { saved_work }
import ./sieve { Sieve }
import ./sound
import ./stack { Stack }
import ./strand { Refusal, Strand }

// What was refused: a new stretch, or a step of Undo or Redo.
pub type Refused = stretch(Refusal) | step(missing_mm: Int)

// The weaves are kept only in this, so every tab shows the same ones.
live saved = saved_work(on.outside_change: hear_other_tab())

pub live own_orders = @saved.shelf.orders()

var order_id = order_with(@saved.last_opened()).id
pub var level = 0

// Goes up whenever another order is taken in hand. The id can't tell that, since an own order's
// changes with its spool.
pub var orders_taken_up = 0

// Why the last thing that the player tried didn't happen. It hides whatever else the status line
// would say, so anything that has newer news for that line has to forget it.
pub var refusal: Refused? = none

pub var history = History<List<List<Int>>>.new()

// The wire that the best weave took before the last delivery, which may have replaced it.
pub var previous_best_weave_mm: Int? = none

pub live order = order_with(@order_id)
pub live job = Job.restore(@order, entry_of(@order).weaves)

// The weaves as this tab last left or found them, which its steps and its refusal are about.
var known_weaves = @job.weaves()

pub live sieves: List<Sieve> = if @job.strands.size == 1 {
  [@top_sieve]
} else {
  [@top_sieve, @lower_sieve]
}

pub live stack = Stack(@job, @sieves)
pub live findings = @stack.findings()
pub live is_sound = @stack.is_sound()

// A survey takes a moment, so these are kept apart, and only the sieve that changed is measured
// again.
live top_wires = @job.strands[0].wires()
live lower_wires = @job.strands.get(1)?.wires() else []
live top_sieve = Sieve(@top_wires)
live lower_sieve = Sieve(@lower_wires)

pub live strand = @job.strands[@level]
pub live sieve = @sieves[@level]
pub live kept = @order.lots[@level]
pub live dropped = @order.lots[@level + 1]

// The first order stands in for one that isn't there.
fn order_with(id: Str) -> Order {
  orders.first_where(order => order.id == id)
    else @own_orders.first_where(order => order.id == id)
    else orders[0]
}

pub fn entry_of(order: Order) -> Entry {
  design = order.design else return @saved.logbook.entry(order.id)
  @saved.shelf.entry(design)
}

pub fn open_order(id: Str) {
  if id != @order_id { take_up(id) }
  @saved.open(id)
}

fn take_up(id: Str) {
  pick_up(0)
  @order_id = id
  @orders_taken_up += 1
  forget_steps()
}

// Opens this order of the player's own, after adding it if it's new.
pub fn write_order(design: Design) {
  @saved.change_shelf(design, it => it.add(design))
  open_order(id_of(design))
}

// The same for an order that comes in a link, with a weave that may be better than the player's.
pub fn receive_order(design: Design, weaves: [List<Int>]) {
  @saved.change_shelf(design, it => it.receive(design, weaves))
  open_order(id_of(design))
}

// The order in hand gets a new id, but it isn't taken up afresh, so its sieve and its steps stay.
pub fn change_spool(spool_mm: Int) {
  design = @order.design else panic("only an own order's spool can be changed")
  if spool_mm == design.spool_mm { return }
  id = id_of(@saved.change_spool(design, spool_mm))
  @order_id = id
  forget_refusal()
  @saved.open(id)
}

pub fn delete_order(design: Design) {
  if @order.design == design { open_order(orders[0].id) }
  @saved.change_shelf(design, it => it.delete(design))
}

pub fn pick_up(level: Int) {
  @level = level
  forget_refusal()
}

pub fn forget_refusal() { @refusal = none }

// Going back to the notch that the wire has just come from unpicks that stretch.
pub fn job_after_tying(notch: Int) -> Job {
  var next = copy @job
  if @strand.previous_notch() == notch {
    next.restring(@level, @strand.unpicked())
  } else if @strand.loose_end() != notch {
    next.tie(@level, notch)
  }

  next
}

pub fn tie(notch: Int) {
  if @strand.loose_end() == notch { return }
  next = job_after_tying(notch) catch refusal {
    @refusal = :stretch(refusal)
    return
  }

  is_longer = next.used_mm() > @job.used_mm()
  step_to(next)
  if is_longer and @strand.wires().last() is some(wire) { sound.pluck(length_mm(wire)) }
}

pub fn unpick() { rework(@strand.unpicked()) }
pub fn swap_ends() { rework(@strand.reversed()) }
pub fn clear() { rework(Strand(@strand.hoop)) }

fn rework(strand: Strand) {
  var next = copy @job
  next.restring(@level, strand) catch _ { panic("this change needs no more wire") }
  step_to(next)
}

fn step_to(next: Job) {
  @history.record(@job.weaves())
  save(next.weaves())
}

pub fn undo() {
  var weaves = @job.weaves()
  if not @history.undo(edit weaves) { return }
  if not bring_back(weaves) { @history.redo(edit weaves) }
}

pub fn redo() {
  var weaves = @job.weaves()
  if not @history.redo(edit weaves) { return }
  if not bring_back(weaves) { @history.undo(edit weaves) }
}

// A step may be from before the spool was shortened. If it no longer fits, this returns false.
fn bring_back(weaves: [List<Int>]) -> Bool {
  needed_mm = Job.restore(Order { ..@order, spool_mm: longest_spool_mm }, weaves).used_mm()
  if needed_mm > @order.spool_mm {
    @refusal = :step(needed_mm - @order.spool_mm)
    return false
  }

  save(weaves)
  true
}

// This also picks up the sieve that changes, so that Undo never works out of sight.
fn save(weaves: [List<Int>]) {
  for level, strand in @job.strands {
    if strand.notches != weaves[level] { pick_up(level) }
  }

  (id, seen) = (@order.id, entry_of(@order).weaves)
  if @order.design is some(design) {
    @saved.change_shelf(design, it => it.save_weaves(design, weaves, seen))
  } else {
    @saved.change_logbook(id, it => it.save_weaves(id, weaves, seen))
  }

  // This comes last, since a change first reports any save that this tab had missed.
  @known_weaves = @job.weaves()
}

// An order is filled by its sieves being sound, whatever the beads happened to do.
pub fn deliver() {
  if not @is_sound { return }
  finished = @stack
  if @order.design is some(design) {
    @previous_best_weave_mm = @saved.change_shelf(design, it => {
      before = it.best_weave_mm(design)
      it.deliver(design, finished.job.weaves())
      before
    })
  } else {
    @previous_best_weave_mm = @order.best_weave_mm()
    @saved.change_logbook(finished.job.order.id, it => it.deliver(finished))
  }

  sound.chime()
}

pub fn stars_earned(order: Order) -> Int { rating.stars_for(order, entry_of(order).record_mm) }

// Undo mustn't erase another tab's work, but most of what that tab saves leaves this wire alone.
fn hear_other_tab() {
  is_deleted = @order.id != @order_id
  if is_deleted { take_up(orders[0].id) }
  if @job.weaves() != @known_weaves { forget_steps() }
}

fn forget_steps() {
  @known_weaves = @job.weaves()
  @history.clear()
  forget_refusal()
}
