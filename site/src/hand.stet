// The player's hand: where the pointer or the arrow keys are aiming, and any drag that's under way.
import ./bench
import ./vector { Vector }

// How near a notch the pointer has to be to aim at it, or to tie the wire there.
const reach_mm = 11.0

data Drag { pointer_id: Int, from: Int }

pub var position: Vector? = none
var keyed_notch: Int? = none
var drag: Drag? = none

pub live aim = if @position is some(position) { notch_near(position) } else { @keyed_notch }

fn notch_near(position: Vector) -> Int? {
  hoop = bench.strand.hoop
  distances =
    List.filled_by(hoop.angles.size, notch => (Vector.at(hoop.point(notch)) - position).length())
  nearest = try distances.min()
  if nearest <= reach_mm { distances.find(nearest) } else { none }
}

// A press ties the wire at once, so a click and the start of a drag are the same thing.
pub fn press(position: Vector, pointer_id: Int) {
  if @drag is some(drag) and drag.pointer_id != pointer_id { return }
  notch = notch_near(position) else return
  bench.tie(notch)
  if bench.strand.loose_end() == notch { @drag = Drag { pointer_id, from: notch } }
}

pub fn move_to(position: Vector, pointer_id: Int) {
  if @drag is some(drag) and drag.pointer_id != pointer_id { return }
  @position = position
  @keyed_notch = none
}

pub fn release(position: Vector, pointer_id: Int) {
  finished = @drag else return
  if finished.pointer_id != pointer_id { return }
  let_go()

  // A key or another tab may have moved the wire's end since the drag began.
  if bench.strand.loose_end() == finished.from and notch_near(position) is some(notch) {
    bench.tie(notch)
  }
}

pub fn leave() {
  if @drag is none { let_go() }
}

pub fn let_go() {
  @drag = none
  @position = none
  @keyed_notch = none
}

pub fn aim_by_key(notch: Int) {
  @position = none
  @keyed_notch = notch
}

pub fn stop_aiming_at(notch: Int) {
  if @keyed_notch == notch { @keyed_notch = none }
}

// What the hand was doing on one hoop means nothing on another.
task follow_hoop {
  restart on bench.order.id, bench.level

  let_go()
}
