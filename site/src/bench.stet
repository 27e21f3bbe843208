// The state of the workbench: which hoop is in hand, and how it's strung.
import ./job { Job }
import ./order_book { orders }
import ./sieve { Sieve, judge_stack }
import ./strand { Refusal }

pub var job = Job(orders[0])
pub var level = 0

// Why the last thing that the player tried didn't happen.
pub var refusal: Refusal? = none

pub live order = @job.order
pub live sieves = @job.strands.map(strand => Sieve(strand.wires()))
pub live findings = judge_stack(@sieves, @order.lots)

pub live strand = @job.strands[@level]
pub live sieve = @sieves[@level]
pub live kept = @order.lots[@level]
pub live dropped = @order.lots[@level + 1]

pub fn tie(notch: Int) {
  if @strand.loose_end() == notch { return }
  @refusal = none
  @job.tie(@level, notch) catch refusal { @refusal = refusal }
}
