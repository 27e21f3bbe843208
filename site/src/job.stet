// An order as far as it has been strung. All its hoops share one spool.
import ./hoop { length_mm }
import ./order { Order }
import ./strand { Refusal, Strand, a_start_of_a_strand_is_no_longer, would_repeat }

pub type Job { pub readonly order: Order, pub readonly strands: List<Strand> }
  claim @strands.size == @order.hoops.size
  claim every level, strand in @strands { strand.hoop == @order.hoops[level] }
  // No more wire is ever used than the spool holds.
  claim total_mm(@strands) <= @order.spool_mm

// An order has at most two hoops, which is how the total is known not to overflow.
fn total_mm(strands: [Strand]) -> Int {
  require strands.size <= 2
  claim never panics

  strands.sum(strand => strand.used_mm())
}

pub fn Job.new(take order: Order) -> Job {
  claim result.order == old order and every strand in result.strands { strand.notches.is_empty() }

  Job { strands: order.hoops.map(hoop => Strand(hoop)), order }
}

// Whether this notch is there, makes a new stretch, and is within the reach of the wire that's
// left.
spec fn Job.allows(self, level: Int, notch: Int) -> Bool {
  require 0 <= level < @strands.size

  strand = @strands[level]
  strand.hoop.has(notch)
    and not would_repeat(strand.notches, notch)
    and strand.reach_mm(notch) <= @left_mm()
}

// The wire follows this weave from its start, and stops short only where the next notch is refused.
spec fn Job.has_all_it_can_of(self, level: Int, weave: [Int]) -> Bool {
  require 0 <= level < @strands.size

  notches = @strands[level].notches
  notches.is_prefix_of(weave)
    and (notches.size == weave.size or not @allows(level, weave[notches.size]))
}

// Strings saved weaves again by the usual rules, and stops each where it breaks one.
pub fn Job.restore(take order: Order, weaves: [List<Int>]) -> Job {
  claim result.order == old order
  claim every level in 0..result.strands.size {
    result.has_all_it_can_of(level, weaves.get(level) else [])
  }

  var job = Job(order)
  for level in 0..min(weaves.size, job.strands.size) {
    invariant every done in 0..level { job.has_all_it_can_of(done, weaves[done]) }
    invariant every later in level..job.strands.size { job.strands[later].notches.is_empty() }

    for count, notch in weaves[level] {
      invariant job.order == old order and job.strands[level].notches == weaves[level][..count]
      invariant every later in level + 1..job.strands.size { job.strands[later].notches.is_empty() }

      job.tie(level, notch) catch _ { break }
    }
  }

  job
}

// The wire that these weaves take, as far as this order's spool can string them.
pub fn wire_taken_mm(order: Order, weaves: [List<Int>]) -> Int {
  Job.restore(order, weaves).used_mm()
}

// The page saves the weaves after every move, and carries on with what it restores from them.
pub proof fn a_saved_job_comes_back_whole(job: Job) {
  claim Job.restore(job.order, job.weaves()) == job

  spec back = Job.restore(job.order, job.weaves())
  prove every level, strand in back.strands {
    strand.used_mm() <= job.strands[level].used_mm()
  } by {
    a_start_of_a_strand_is_no_longer(strand, job.strands[level])
  }

  prove every level, strand in back.strands { strand == job.strands[level] } by {
    a_start_of_a_strand_is_no_longer(strand, job.strands[level])
    prove back.has_all_it_can_of(level, job.strands[level].notches)
  }
}

// It comes back just as whole from any other spool that holds its wire.
pub proof fn a_job_moves_to_another_spool(job: Job, order: Order) {
  require order.hoops == job.order.hoops and job.used_mm() <= order.spool_mm
  claim Job.restore(order, job.weaves()).strands == job.strands

  a_saved_job_comes_back_whole(Job { order, strands: job.strands })
}

pub fn Job.weaves(self) -> List<List<Int>> { @strands.map(strand => strand.notches) }
pub fn Job.used_mm(self) -> Int { total_mm(@strands) }
pub fn Job.left_mm(self) -> Int { @order.spool_mm - @used_mm() }

// Records and stars go by the wire that's used, so it has to count every stretch on every hoop.
pub proof fn every_stretch_is_counted(job: Job) {
  claim job.used_mm() == job.strands.sum(strand => strand.wires().sum(wire => length_mm(wire)))
  claim job.used_mm() + job.left_mm() == job.order.spool_mm and job.left_mm() >= 0
}

// Whether what's left on the spool could make any new stretch on this hoop, from either end.
pub fn Job.can_extend(self, level: Int) -> Bool {
  strand = @strands[level]
  ends = [strand.notches.first(), strand.notches.last()].filter_map(end => end)
  ends.is_empty() or ends.any(end => strand.hoop.angles.size.any_below(notch => {
    notch != end
      and not strand.joins(end, notch)
      and length_mm(strand.hoop.wire(end, notch)) <= @left_mm()
  }))
}

pub fn Job.tie(edit self, level: Int, notch: Int) {
  spec strand = old @strands[level]
  spec is_new = strand.hoop.has(notch) and not would_repeat(strand.notches, notch)
  claim succeeds == old @allows(level, notch)
  claim (fails Refusal.no_such_notch) == not strand.hoop.has(notch)
  claim (fails Refusal.already_strung) == (strand.hoop.has(notch) and not is_new)
  claim if fails Refusal.not_enough_wire(missing_mm) {
    is_new and missing_mm == strand.reach_mm(notch) - old @left_mm()
  }

  claim if fails { identical(self, old self) }
  claim if succeeds {
    @strands[level].notches == strand.notches + [notch]
      and @left_mm() == old @left_mm() - strand.reach_mm(notch)
  }

  claim @order == old @order
  claim every other, kept in old @strands { other == level or @strands[other] == kept }

  @restring(level, @strands[level].tied_to(notch))
}

pub fn Job.restring(edit self, level: Int, take strand: Strand) {
  require strand.hoop == @strands[level].hoop

  spec needed_mm = old (total_mm(@strands) - @strands[level].used_mm() + strand.used_mm())
  claim succeeds == (needed_mm <= @order.spool_mm)
  claim if fails { identical(self, old self) } else { @strands[level] == old strand }
  claim fails
    == (fails Refusal.not_enough_wire(missing_mm) and missing_mm == needed_mm - @order.spool_mm)
  claim @order == old @order
  claim every other, kept in old @strands { other == level or @strands[other] == kept }

  var strands = @strands
  strands[level] = strand
  missing_mm = total_mm(strands) - @order.spool_mm
  if missing_mm > 0 { fail Refusal.not_enough_wire(missing_mm) }
  @strands = strands
}
