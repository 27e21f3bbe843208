// Where each bead is in the stack. The shake only suggests where a bead might drop, and it's this
// file that decides, so no slip in the animation can lose a bead or push one through a wire.
import ./geometry { Circle, Point, fits }
import ./order { Lot }
import ./sieve { Sieve, has_room }

// A bead's level is the sieve that it's on, counting from 0 at the top. The last level is the dish.
pub data Bead { lot: Size, level: Size = 0 }

pub type Batch {
  pub readonly lots: List<Lot>,
  pub readonly sieves: List<Sieve>,
  pub readonly beads: List<Bead>,
}
  claim every bead in @beads { bead.lot < @lots.size and bead.level <= @sieves.size }
  // No bead is ever lost, gained or changed in size.
  claim every number, lot in @lots { @beads.count(bead => bead.lot == number) == lot.count }
  claim @beads.size == @lots.sum(lot => lot.count)
  // No bead is below a sieve that has no room for it.
  claim every bead in @beads {
    every level in 0..bead.level { has_room(@sieves[level].wires, @lots[bead.lot].width) }
  }

// Tips all the beads onto the top sieve.
pub fn Batch.new(take lots: List<Lot>, take sieves: List<Sieve>) -> Batch {
  claim result.lots == old lots and identical(result.sieves, old sieves)
  claim every bead in result.beads { bead.level == 0 }

  var beads = List<Bead>()
  for number, lot in lots {
    invariant every bead in beads { bead.lot < number and bead.level == 0 }

    beads.append(List.filled(lot.count, Bead { lot: number }))
  }

  Batch { lots, sieves, beads }
}

// Whether this is the same beads on the same sieves as before, with none of them any higher.
pub spec fn Batch.follows_from(self, earlier: Batch) -> Bool {
  @lots == earlier.lots
    and identical(@sieves, earlier.sieves)
    and @beads.size == earlier.beads.size
    and every i, bead in @beads {
      bead.lot == earlier.beads[i].lot and bead.level >= earlier.beads[i].level
    }
}

// Moves a bead down one level if its circle fits with its center here, and says whether it did.
pub fn Batch.try_to_drop(edit self, index: Int, center: Point) -> Bool {
  spec before = old @beads[index]
  claim result
    == (before.level < @sieves.size
      and fits(@sieves[before.level].wires, Circle { center, width: @lots[before.lot].width }))
  claim @beads[index].level == before.level + if result { 1 } else { 0 }
  claim @beads[index].lot == before.lot and @beads.size == old @beads.size
  claim every other, kept in old @beads { other == index or @beads[other] == kept }
  claim identical(self, Batch { ..old self, beads: @beads })

  bead = @beads[index]
  sieve = @sieves.get(bead.level) else return false
  if not fits(sieve.wires, Circle { center, width: @lots[bead.lot].width }) { return false }
  @beads[index].level += 1
  true
}

// How many beads of one lot are on each sieve, and then in the dish.
pub fn Batch.tally(self, lot: Size) -> List<Int> {
  require lot < @lots.size
  claim result.size == @sieves.size + 1
  claim every level, count in result { count == @beads.count(bead => bead == Bead { lot, level }) }

  // The beads that are held and the beads that have fallen add up to the batch.
  claim result.sum() == @lots[lot].count

  var counts = List.filled(@sieves.size + 1, 0)
  for done, bead in @beads {
    invariant counts.sum() == @beads[..done].count(other => other.lot == lot)

    if bead.lot == lot { counts[bead.level] += 1 }
  }

  counts
}

// How many of the beads that a sieve should have kept are below it.
pub fn Batch.escaped(self, level: Size) -> Size {
  spec not_fallen = @beads.count(bead => bead.lot == level and bead.level <= level)
  claim if @lots.get(level) is some(lot) { result + not_fallen == lot.count }

  @beads.count(bead => bead.lot == level and bead.level > level)
}

// However a sieve is shaken, if it was judged sound then it has kept all of its lot.
pub proof fn nothing_escapes_a_sound_sieve(batch: Batch, level: Size) {
  require level < batch.sieves.size and batch.lots.size == batch.sieves.size + 1
  require sieve.judge_stack(batch.sieves, batch.lots)[level] is :sound
  claim batch.escaped(level) == 0
}
