// What's on the workbench: the order and the sieve in hand, and what their wire makes of the holes.
import ./job { Job }
import ./order { Order }
import ./order_book { orders }
import ./saves
import ./sieve { Sieve }
import ./stack { Stack }
import ./strand { Refusal }

// An order's stay on the bench, from when it's taken up until the next one is. A change of spool
// gives the order another id within the same sitting, so what should outlast that, such as a hint
// or the focus, goes by the sitting's number.
pub data Sitting { number: Int = 0, order_id: Text, level: Int = 0 }

// What was refused: a new stretch, or a step of Undo or Redo.
pub type Refused = stretch(Refusal) | step(missing_mm: Int)

pub var sitting = Sitting { order_id: order_with(saves.last_opened()).id }

// Why the last thing that the player tried didn't happen. It hides whatever else the status line
// would say, so anything that has newer news for that line has to forget it.
pub var refusal: Refused? = none

live order_id = @sitting.order_id
pub live level = @sitting.level
pub live order = order_with(@order_id)

// The weaves are kept only in the saves, so every tab shows the same ones.
pub live job = Job.restore(@order, saves.entry_of(@order).weaves)

// The weaves as this tab last left or found them, which its steps and its refusal are about.
pub var known_weaves = @job.weaves()

pub live sieves: List<Sieve> = if @job.strands.size == 1 {
  [@top_sieve]
} else {
  [@top_sieve, @lower_sieve]
}

pub live stack = Stack(@job, @sieves)
pub live findings = @stack.findings()
pub live is_sound = @stack.is_sound()

// A survey takes a moment, so these are kept apart, and only the sieve that changed is measured
// again.
live top_wires = @job.strands[0].wires()
live lower_wires = @job.strands.get(1)?.wires() else []
live top_sieve = Sieve(@top_wires)
live lower_sieve = Sieve(@lower_wires)

pub live strand = @job.strands[@level]
pub live sieve = @sieves[@level]
pub live kept = @order.lots[@level]
pub live dropped = @order.lots[@level + 1]

// The first order stands in for one that isn't there.
fn order_with(id: Str) -> Order {
  orders.first_where(order => order.id == id)
    else saves.own_orders.first_where(order => order.id == id)
    else orders[0]
}

pub fn start_sitting(order_id: Str) {
  @sitting = Sitting { number: @sitting.number + 1, order_id }
  forget_refusal()
}

pub fn continue_sitting_as(order_id: Str) {
  @sitting.order_id = order_id
  forget_refusal()
}

pub fn pick_up(level: Int) {
  @sitting.level = level
  forget_refusal()
}

pub fn note_weaves() { @known_weaves = @job.weaves() }
pub fn refuse(refusal: Refused) { @refusal = refusal }
pub fn forget_refusal() { @refusal = none }
