// Tells whether a press on the hoop is the second half of a double press that began elsewhere. The
// first half may have closed a dialog or moved the page, and so brought a notch under the pointer.
// Stet drops such a click on a button, but the hoop doesn't wait for a click.
import browser
import ./vector { Vector }

const longest_gap_ms = 500.0
const mouse_drift_px = 10.0
const finger_drift_px = 40.0

// The place is on the screen, since the page may scroll between the halves.
data Lift { place: Vector, time_ms: F64 }

// Where and when the last press ended, unless it was meant for the hoop.
var last_lift: Lift? = none

// This is about the latest press on the hoop.
pub var is_second_half = false

pub fn hear_press(event: PointerEvent) {
  press =
    browser.event_of(event.handle)?.as<browser.MouseEvent>() else panic("a press is a mouse event")
  drift_px = if event.touch or event.pen { finger_drift_px } else { mouse_drift_px }
  @is_second_half = @last_lift is some(lift)
    and event.time_stamp - lift.time_ms <= longest_gap_ms
    and (place_of(press) - lift.place).length() <= drift_px
}

// Someone may have set their system to allow a slower double click.
pub fn hear_click_count(count: Int) {
  if count > 1 and @last_lift is not none { @is_second_half = true }
}

task watch_lifts {
  document.on_pointerup(event => hear_lift(event), capture: true)
  await until false
}

fn hear_lift(event: browser.MouseEvent) {
  is_on_hoop = event.target?.as<browser.Element>()?.closest(".hoop") is not none
  @last_lift = if is_on_hoop and not @is_second_half {
    none
  } else {
    Lift { place: place_of(event), time_ms: window.performance.now() }
  }
}

fn place_of(event: browser.MouseEvent) -> Vector { Vector { x: event.screen_x, y: event.screen_y } }
