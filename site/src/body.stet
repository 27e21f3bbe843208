// How one bead rolls, bumps and falls. Distances are in millimeters, and times in seconds.
import math { tau }
import random
import ./order { Lot }
import ./vector { Vector, hoop_radius_mm, radius_mm }

const bounciness = 0.55

// In levels of the stack per second squared.
const gravity = 11.0

pub data Body {
  radius: F64,
  position: Vector,
  velocity: Vector = Vector {},
  // How far it has rolled, in degrees.
  turn: F64 = 0.0,
  // How far it still has to fall to its own level, as a fraction of the gap between two levels.
  height: F64 = 1.0,
  fall_speed: F64 = 0.0,
}

// The beads as they lie in the tray above the stack, lot by lot.
pub fn in_tray(lots: [Lot]) -> List<Body> {
  claim result.size == lots.sum(lot => lot.count)

  var rng = random.new(7), bodies = List<Body>()
  for lot in lots {
    for _ in 0..lot.count {
      position = Vector.toward(rng.float() * tau) * (rng.float() * 25.0)
      bodies.push(Body { radius: radius_mm(lot.width), position, turn: rng.float() * 360.0 })
    }
  }

  for _ in 0..120 {
    for i in 0..bodies.size {
      for j in 0..i { bump(edit bodies, i, j) }
      bodies[i].stay_inside_rim()
    }
  }

  bodies
}

pub fn Body.is_falling(self) -> Bool { @height > 0.0 }

pub fn Body.start_falling(edit self) {
  @height = 1.0
  @fall_speed = 0.0
  @velocity = Vector {}
}

pub fn Body.fall(edit self, seconds: F64) {
  @fall_speed += gravity * seconds
  @height = max(@height - @fall_speed * seconds, 0.0)
}

pub fn Body.roll(edit self, push: Vector, drag: F64, seconds: F64) {
  @velocity += (push - @velocity * drag) * seconds
  @position += @velocity * seconds
  @turn += (@velocity.x * seconds / @radius).to_degrees()
}

pub fn Body.stay_inside_rim(edit self) {
  room = hoop_radius_mm - @radius
  if @position.length() <= room { return }
  outward = @position.with_length(1.0)
  @position = outward * room
  @velocity -= outward * (max(@velocity.dot(outward), 0.0) * (1.0 + bounciness))
}

// Parts two beads that overlap, with the lighter one giving way more. Returns how fast they met.
pub fn bump(edit bodies: List<Body>, i: Int, j: Int) -> ignorable F64 {
  apart = bodies[j].position - bodies[i].position
  overlap = bodies[i].radius + bodies[j].radius - apart.length()
  if overlap <= 0.0 { return 0.0 }

  direction = apart.with_length(1.0)
  speed = max((bodies[i].velocity - bodies[j].velocity).dot(direction), 0.0)
  share = bodies[j].radius / (bodies[i].radius + bodies[j].radius)
  bodies[i].knock(direction * -share, overlap, speed)
  bodies[j].knock(direction * (1.0 - share), overlap, speed)
  speed
}

fn Body.knock(edit self, away: Vector, overlap: F64, speed: F64) {
  @position += away * overlap
  @velocity += away * (speed * (1.0 + bounciness))
}
