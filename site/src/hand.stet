// The player's hand: where the pointer or the arrow keys are aiming, and any press that's under
// way. A click and the start of a drag are the same press, whose events come in this order:
//
// 1. pointerdown on the document, which tells whether it's a pinch's second finger.
// 2. pointerdown on the hoop, which takes hold of a notch, and tells whether it's the second half
//    of a double press that began elsewhere. The first half may have closed a dialog or moved the
//    page, and so brought a notch under the pointer. Stet drops such a click on a button, but the
//    hoop doesn't wait for a click.
// 3. mousedown on the hoop, which brings the system's count of clicks, and ties the held notch. A
//    finger's comes after step 5 if at all, when nothing is held.
// 4. pointerup on the document, which notes where the press ended, for step 2 of the next.
// 5. pointerup on the hoop, which ties a finger's held notch, and then the one that a drag reached.
import browser
import ./bench
import ./job { Job }
import ./moves
import ./vector { Vector }

// How near a notch the pointer has to be to aim at it, or to tie the wire there.
const reach_mm = 11.0

// How close together the halves of a double press are.
const longest_gap_ms = 500.0
const mouse_drift_px = 10.0
const finger_drift_px = 40.0

data Drag { pointer_id: Int, from: Int, is_tied: Bool = false }

// The place is on the screen, since the page may scroll between the halves.
data Lift { place: Vector, time_ms: F64 }

pub var position: Vector? = none
var keyed_notch: Int? = none
var drag: Drag? = none

// Whether the latest press was made while another finger was down.
var is_pinching = false

// Whether the latest press on the hoop was the second half of a double press that began elsewhere.
var is_second_half = false

// Where and when the last press ended, unless it was meant for the hoop.
var last_lift: Lift? = none

pub live aim = if @position is some(position) { notch_near(position) } else { @keyed_notch }

// The notch that has been pressed, and isn't tied yet.
pub live held_notch: Int? = if @drag is some(drag) and not drag.is_tied { drag.from } else { none }

// The job that the next stretch starts from, or none if the notch that's held would be refused.
pub live job: Job? = if @held_notch is some(notch) {
  some(moves.job_after_tying(notch)) catch _ { none }
} else {
  bench.job
}

fn notch_near(position: Vector) -> Int? {
  hoop = bench.strand.hoop
  distances =
    List.filled_by(hoop.angles.size, notch => (Vector.at(hoop.point(notch)) - position).length())
  nearest = try distances.min()
  if nearest <= reach_mm { distances.find(nearest) } else { none }
}

// These capture each event, so they hear it before the hoop does, and wherever on the page it is.
task watch_the_page {
  document.on_pointerdown(event => press_anywhere(event.is_primary), capture: true)
  document.on_pointerup(event => lift_anywhere(event), capture: true)
  await until false
}

// Step 1.
fn press_anywhere(is_first_down: Bool) {
  @is_pinching = not is_first_down
  if @is_pinching { let_go() }
}

// Step 2.
pub fn press(event: PointerEvent, position: Vector) {
  @is_second_half = closely_follows_last_lift(event)
  if event.button != 0 or @is_pinching or is_another_dragging(event.id) { return }
  notch = notch_near(position) else return
  @drag = Drag { pointer_id: event.id, from: notch }
}

// Step 3. The count matters since someone may have set their system to allow a slow double click.
pub fn press_by_mouse(click_count: Int) {
  if click_count > 1 and @last_lift is not none { @is_second_half = true }
  notch = @held_notch else return
  if @is_second_half { return let_go() }
  if edit @drag is some(drag) { drag.is_tied = true }
  moves.tie(notch)
}

// Step 4.
fn lift_anywhere(event: browser.MouseEvent) {
  is_on_hoop = event.target?.as<browser.Element>()?.closest(".hoop") is not none
  @last_lift = if is_on_hoop and not @is_second_half {
    none
  } else {
    Lift { place: place_of(event), time_ms: window.performance.now() }
  }
}

// Step 5.
pub fn lift(position: Vector, pointer_id: Int) {
  finished = @drag else return
  if finished.pointer_id != pointer_id { return }
  let_go()

  // A finger ties nothing until now, since it could have been half of a pinch.
  if not finished.is_tied {
    if @is_second_half { return }
    moves.tie(finished.from)
  }

  // The first notch may have been refused, or a key or another tab may have moved the wire's end.
  if bench.strand.loose_end() == finished.from and notch_near(position) is some(notch) {
    moves.tie(notch)
  }
}

fn closely_follows_last_lift(event: PointerEvent) -> Bool {
  last = @last_lift else return false
  as_mouse =
    browser.event_of(event.handle)?.as<browser.MouseEvent>() else panic("a press is a mouse event")
  drift_px = if event.touch or event.pen { finger_drift_px } else { mouse_drift_px }
  event.time_stamp - last.time_ms <= longest_gap_ms
    and (place_of(as_mouse) - last.place).length() <= drift_px
}

fn place_of(event: browser.MouseEvent) -> Vector { Vector { x: event.screen_x, y: event.screen_y } }

fn is_another_dragging(pointer_id: Int) -> Bool {
  @drag is some(drag) and drag.pointer_id != pointer_id
}

pub fn move_to(position: Vector, pointer_id: Int) {
  if is_another_dragging(pointer_id) { return }
  @position = position
  @keyed_notch = none
}

pub fn leave() {
  if @drag is none { let_go() }
}

pub fn let_go() {
  @drag = none
  @position = none
  @keyed_notch = none
}

pub fn aim_by_key(notch: Int) {
  @position = none
  @keyed_notch = notch
}

pub fn stop_aiming_at(notch: Int) {
  if @keyed_notch == notch { @keyed_notch = none }
}

// What the hand was doing on one hoop means nothing on another.
task follow_hoop {
  restart on bench.order.id, bench.level

  let_go()
}
