// A job with each of its hoops measured. Judging, shaking and filling an order all start from one
// of these, so none of them can be about another weave's sieves or another order's beads.
import ./job { Job }
import ./sieve { Finding, Sieve, has_room, judge_stack }

pub type Stack { pub readonly job: Job, pub readonly sieves: List<Sieve> }
  claim @sieves.size == @job.strands.size
  claim every level, sieve in @sieves { sieve.wires == @job.strands[level].wires() }

// The sieves are passed in, so that the page needn't measure again one that hasn't changed.
pub fn Stack.new(take job: Job, take sieves: List<Sieve>) -> Stack {
  require sieves.map(sieve => sieve.wires) == job.strands.map(strand => strand.wires())
  claim identical(result.job, old job)

  Stack { job, sieves }
}

// Whether each hoop's wire leaves no room for its own lot, and room for the next. This looks only
// at the wire and the order.
pub spec fn sorts_its_batch(job: Job) -> Bool {
  every level, strand in job.strands {
    not has_room(strand.wires(), job.order.lots[level].width)
      and has_room(strand.wires(), job.order.lots[level + 1].width)
  }
}

pub fn Stack.findings(self) -> List<Finding> { judge_stack(@sieves, @job.order.lots) }

pub fn Stack.is_sound(self) -> Bool {
  claim result == sorts_its_batch(@job)

  @findings().all(finding => finding == :sound)
}
