// The player's hand: where the pointer or the arrow keys are aiming, and any drag that's under way.
import browser
import ./bench
import ./double_press
import ./job { Job }
import ./moves
import ./vector { Vector }

// How near a notch the pointer has to be to aim at it, or to tie the wire there.
const reach_mm = 11.0

data Drag { pointer_id: Int, from: Int, is_tied: Bool = false }

pub var position: Vector? = none
var keyed_notch: Int? = none
var drag: Drag? = none

// Whether the latest press was made while another finger was down.
var is_pinching = false

pub live aim = if @position is some(position) { notch_near(position) } else { @keyed_notch }

// The notch that has been pressed, and isn't tied yet.
pub live held_notch: Int? = if @drag is some(drag) and not drag.is_tied { drag.from } else { none }

// The job that the next stretch starts from, or none if the notch that's held would be refused.
pub live job: Job? = if @held_notch is some(notch) {
  some(moves.job_after_tying(notch)) catch _ { none }
} else {
  bench.job
}

fn notch_near(position: Vector) -> Int? {
  hoop = bench.strand.hoop
  distances =
    List.filled_by(hoop.angles.size, notch => (Vector.at(hoop.point(notch)) - position).length())
  nearest = try distances.min()
  if nearest <= reach_mm { distances.find(nearest) } else { none }
}

// A click and the start of a drag are the same thing, and this only takes hold of the notch.
pub fn press(position: Vector, pointer_id: Int) {
  if @is_pinching or (@drag is some(drag) and drag.pointer_id != pointer_id) { return }
  notch = notch_near(position) else return
  @drag = Drag { pointer_id, from: notch }
}

// A mouse comes here with its mousedown, which counts its clicks. A finger doesn't until it lifts,
// since until then it could be half of a pinch.
pub fn tie_held_notch() {
  notch = @held_notch else return
  if double_press.is_second_half { return let_go() }
  if edit @drag is some(drag) { drag.is_tied = true }
  moves.tie(notch)
}

pub fn move_to(position: Vector, pointer_id: Int) {
  if @drag is some(drag) and drag.pointer_id != pointer_id { return }
  @position = position
  @keyed_notch = none
}

pub fn release(position: Vector, pointer_id: Int) {
  if @drag?.pointer_id != pointer_id { return }
  tie_held_notch()
  finished = @drag else return
  let_go()

  // The first notch may have been refused, or a key or another tab may have moved the wire's end.
  if bench.strand.loose_end() == finished.from and notch_near(position) is some(notch) {
    moves.tie(notch)
  }
}

pub fn leave() {
  if @drag is none { let_go() }
}

pub fn let_go() {
  @drag = none
  @position = none
  @keyed_notch = none
}

pub fn aim_by_key(notch: Int) {
  @position = none
  @keyed_notch = notch
}

pub fn stop_aiming_at(notch: Int) {
  if @keyed_notch == notch { @keyed_notch = none }
}

// A pinch's other finger may land anywhere on the page. This hears each press before the hoop does.
task watch_for_pinches {
  document.on_pointerdown(event => hear_press(event.is_primary), capture: true)
  await until false
}

fn hear_press(is_first_down: Bool) {
  @is_pinching = not is_first_down
  if @is_pinching { let_go() }
}

// What the hand was doing on one hoop means nothing on another.
task follow_hoop {
  restart on bench.order.id, bench.level

  let_go()
}
