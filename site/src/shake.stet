// One shake of the stack, from tipping the beads in until they've settled. It moves the beads
// about, and asks the batch whenever one might drop.
import math { tau }
import random { Rng }
import ./batch { Batch }
import ./body { Body }
import ./geometry { Circle, Width, sides }
import ./stack { Stack }
import ./vector { Vector }

const tick_seconds = 1.0 / 120.0
const shortest_seconds = 3.5
const longest_seconds = 20.0
const settling_seconds = 1.1

// After this long, a bead that should have fallen starts to climb over any that are in its way.
const climbing_after_seconds = 5.0

const swirls_a_second = 2.6
const clinking_speed = 35.0

// A bead this near the middle of a hole that's wide enough is steered into it by the wires.
const funnel_mm = 1.5

pub type Shake {
  pub readonly batch: Batch,
  // There's one for each of the batch's beads, in the same order.
  pub readonly bodies: List<Body>,
  // How many times two beads have met hard enough to be heard.
  pub readonly clinks: Int = 0,
  rng: Rng,
  seconds: F64 = 0.0,
  unspent_seconds: F64 = 0.0,
  quiet_seconds: F64 = 0.0,
  // How hard the stack is being shaken, from 0 to 1.
  strength: F64 = 0.0,
}
  claim @bodies.size == @batch.beads.size
  // However it's shaken, the batch keeps its lots, its sieves and its beads, and no bead goes up.
  claim every method { @batch.follows_from(old @batch) }

pub fn Shake.new(stack: Stack, seed: Int) -> Shake {
  claim result.batch.lots == stack.job.order.lots and identical(result.batch.sieves, stack.sieves)
  claim every bead in result.batch.beads { bead.level == 0 }

  batch = Batch(stack.job.order.lots, stack.sieves)
  Shake { bodies: body.in_tray(batch.lots), batch, rng: random.new(seed) }
}

// Shake.new and every method keep what's required here, so it covers a shake at any moment.
pub proof fn no_shake_of_a_sound_stack_loses_a_kept_bead(stack: Stack, shake: Shake) {
  require shake.batch.lots == stack.job.order.lots and identical(shake.batch.sieves, stack.sieves)
  require stack.is_sound()
  claim every bead in shake.batch.beads { bead.level <= bead.lot }
}

pub fn Shake.is_over(self) -> Bool { @quiet_seconds >= settling_seconds }

// How far the stack is from its resting place.
pub fn Shake.sway(self) -> Vector { @swirl() * (-1.6 * @strength) }

fn Shake.swirl(self) -> Vector { Vector.toward(@seconds * swirls_a_second * tau) }

// Time passes in ticks of one length, so a shake ends the same way at any frame rate.
pub fn Shake.advance(edit self, seconds: F64) {
  @unspent_seconds += seconds
  while @unspent_seconds >= tick_seconds and not @is_over() {
    @unspent_seconds -= tick_seconds
    @tick()
  }
}

pub fn Shake.finish(edit self) {
  while not @is_over() { @tick() }
}

fn Shake.tick(edit self) {
  @seconds += tick_seconds
  var is_busy = @seconds < shortest_seconds
  for i in 0..@bodies.size {
    if @move_bead(i) { is_busy = true }
  }

  for i in 0..@bodies.size {
    for j in 0..i {
      if @can_touch(i, j) and body.bump(edit @bodies, i, j) > clinking_speed { @clinks += 1 }
    }
  }

  for edit each in @bodies { each.stay_inside_rim() }
  @quiet_seconds = if is_busy { 0.0 } else { @quiet_seconds + tick_seconds }
  @strength += ((if is_busy { 1.0 } else { 0.0 }) - @strength) * 5.0 * tick_seconds
}

// Returns whether the shake has to go on for this bead's sake.
fn Shake.move_bead(edit self, i: Int) -> Bool {
  if @bodies[i].is_falling() {
    // The beads leave the tray one after another.
    if @seconds > 0.15 + 0.6 * F64(i) / F64(@bodies.size) { @bodies[i].fall(tick_seconds) }
    return true
  }

  here = @bodies[i].position
  way_out = @way_out(i)
  var push = @rattle(i) + @slope(i)
  if way_out is some(opening) {
    // The longer the shake goes on, the straighter such a bead heads for its hole.
    resolve = min(@seconds / 6.0, 1.0).powi(2)
    homing = ((opening - here) * 14.0 - @bodies[i].velocity) * 20.0
    push = push * (1.0 - resolve) + homing.with_length(min(homing.length(), 1500.0)) * resolve
  }

  @bodies[i].roll(push, 7.0 - 4.5 * @strength, tick_seconds)
  @maybe_drop(i) or (way_out is not none and @seconds < longest_seconds)
}

fn Shake.rattle(edit self, i: Int) -> Vector {
  jolt = Vector.toward(@rng.float() * tau) * 2600.0
  is_in_dish = @batch.beads[i].level == @batch.sieves.size
  (@swirl() * 1300.0 + jolt) * (@strength * if is_in_dish { 0.2 } else { 1.0 })
}

// A bead rolls toward the middle of the hole that it's over, or of the dish.
fn Shake.slope(self, i: Int) -> Vector {
  here = @bodies[i].position
  hole = @hole_under(i) else return here * -6.0
  (Vector.at(hole.center) - here) * 22.0
}

fn Shake.hole_under(self, i: Int) -> Circle? {
  sieve = try @batch.sieves.get(@batch.beads[i].level)
  sieve.holes.get(sides(sieve.wires, @bodies[i].position.nearest_point()))
}

fn Shake.width(self, i: Int) -> Width { @batch.lots[@batch.beads[i].lot].width }

// The nearest hole for a bead that belongs further down. The beads that should be kept get no such
// help, so whether they find a leak is down to luck.
fn Shake.way_out(self, i: Int) -> Vector? {
  bead = @batch.beads[i]
  if bead.lot <= bead.level { return none }
  openings = @batch.sieves[bead.level].openings(@width(i))
  openings
    .map(circle => Vector.at(circle.center))
    .min_by(center => (center - @bodies[i].position).length())
}

fn Shake.maybe_drop(edit self, i: Int) -> Bool {
  // A bead that's being shaken hard mostly skips over a hole.
  if @rng.chance(@strength * 0.96) { return false }
  hole = @hole_under(i) else return false
  here = @bodies[i].position
  is_funneled = (Vector.at(hole.center) - here).length() < funnel_mm
  center = if is_funneled { hole.center } else { here.nearest_point() }
  if not @batch.try_to_drop(i, center) { return false }
  @bodies[i].position = Vector.at(center)
  @bodies[i].start_falling()
  true
}

fn Shake.can_touch(self, i: Int, j: Int) -> Bool {
  @batch.beads[i].level == @batch.beads[j].level and @is_in_the_crowd(i) and @is_in_the_crowd(j)
}

fn Shake.is_in_the_crowd(self, i: Int) -> Bool {
  bead = @batch.beads[i]
  is_climbing = bead.lot > bead.level and @seconds > climbing_after_seconds and @strength > 0.5
  not @bodies[i].is_falling() and not is_climbing
}
