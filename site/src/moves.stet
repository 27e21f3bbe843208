// The moves that change the wire on the bench, and Undo.
import extra/undo { History }
import ./bench
import ./design { longest_spool_mm }
import ./hoop { length_mm }
import ./job { Job, wire_taken_mm }
import ./order { Order }
import ./saves
import ./sound
import ./strand { Strand }

pub var history = History<List<List<Int>>>.new()

// Going back to the notch that the wire has just come from unpicks that stretch.
pub fn job_after_tying(notch: Int) -> Job {
  var next = copy bench.job
  if bench.strand.previous_notch() == notch {
    next.restring(bench.level, bench.strand.unpicked())
  } else if bench.strand.loose_end() != notch {
    next.tie(bench.level, notch)
  }

  next
}

pub fn tie(notch: Int) {
  if bench.strand.loose_end() == notch { return }
  next = job_after_tying(notch) catch refusal { return bench.refuse(:stretch(refusal)) }

  is_longer = next.used_mm() > bench.job.used_mm()
  step_to(next)
  if is_longer and bench.strand.wires().last() is some(wire) { sound.pluck(length_mm(wire)) }
}

pub fn unpick() { rework(bench.strand.unpicked()) }
pub fn swap_ends() { rework(bench.strand.reversed()) }
pub fn clear() { rework(Strand(bench.strand.hoop)) }

fn rework(strand: Strand) {
  var next = copy bench.job
  next.restring(bench.level, strand) catch _ { panic("this change needs no more wire") }
  step_to(next)
}

fn step_to(next: Job) {
  @history.record(bench.job.weaves())
  save(next.weaves())
}

pub fn undo() {
  var weaves = bench.job.weaves()
  if not @history.undo(edit weaves) { return }
  if not bring_back(weaves) { @history.redo(edit weaves) }
}

pub fn redo() {
  var weaves = bench.job.weaves()
  if not @history.redo(edit weaves) { return }
  if not bring_back(weaves) { @history.undo(edit weaves) }
}

// A step may be from before the spool was shortened. If it no longer fits, this returns false.
fn bring_back(weaves: [List<Int>]) -> Bool {
  missing_mm = whole_length_mm(weaves) - bench.order.spool_mm
  if missing_mm > 0 {
    bench.refuse(:step(missing_mm))
    return false
  }

  save(weaves)
  true
}

// Stringing stops where the spool runs out, so a step is measured on the longest spool that any
// order can have. That holds whatever was ever strung.
fn whole_length_mm(weaves: [List<Int>]) -> Int {
  wire_taken_mm(Order { ..bench.order, spool_mm: longest_spool_mm }, weaves)
}

// This also picks up the sieve that changes, so that Undo never works out of sight.
fn save(weaves: [List<Int>]) {
  for level, strand in bench.job.strands {
    if strand.notches != weaves[level] { bench.pick_up(level) }
  }

  saves.save_weaves(bench.order, weaves)

  // This comes last, since a change first reports any save that this tab had missed.
  bench.note_weaves()
}

pub fn forget_steps() {
  bench.note_weaves()
  @history.clear()
  bench.forget_refusal()
}
