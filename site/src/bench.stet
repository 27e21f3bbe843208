// The state of the workbench: which order and hoop are in hand, and how they're strung.
import storage
import ./job { Job }
import ./logbook { Logbook }
import ./order_book { orders }
import ./sieve { Sieve, judge_stack }
import ./strand { Refusal }

// The weaves are kept only here, so every tab shows the same ones.
live saved = storage.slot("logbook", Logbook {}, on.outside_change: @refusal = none)

pub var order_number = orders.find_where(order => order.id == @saved.value.last_opened) else 0
pub var level = 0

// Why the last thing that the player tried didn't happen.
pub var refusal: Refusal? = none

pub live logbook = @saved.value
pub live order = orders[@order_number]
pub live job = Job.restore(@order, @logbook.entry(@order.id).weaves)
pub live sieves = @job.strands.map(strand => Sieve(strand.wires()))
pub live findings = judge_stack(@sieves, @order.lots)

pub live strand = @job.strands[@level]
pub live sieve = @sieves[@level]
pub live kept = @order.lots[@level]
pub live dropped = @order.lots[@level + 1]

pub fn open_order(number: Size) {
  if number == @order_number { return }
  pick_up(0)
  @order_number = number
  id = @order.id
  @saved.change(it => it.last_opened = id)
}

pub fn pick_up(level: Int) {
  @level = level
  @refusal = none
}

pub fn tie(notch: Int) {
  if @strand.loose_end() == notch { return }
  var next = copy @job
  next.tie(@level, notch) catch refusal {
    @refusal = refusal
    return
  }

  save(next.weaves())
}

fn save(weaves: [List<Int>]) {
  id = @order.id
  @saved.change(it => it.save_weaves(id, weaves))
  @refusal = none
}
