// Turns the mouse and fingers into presses on the map, and into panning and zooming it.
import extra/gestures { Pointers }
import ./activity
import ./aiming
import ./editing
import ./lens { follow, pixel_size, point_under }

var pointers = Pointers.new()

// How far a press may miss, in centimeters. A finger is less exact than a mouse. Posts and cables
// grow with the map, so on a large one they're wider than those few pixels.
fn slack(event: PointerEvent) -> Int {
  pixels = if event.touch { 18.0 } else { 14.0 }
  max(pixels * pixel_size(event), 140.0 * lens.mark_scale).to_int_clamped()
}

pub fn press(event: PointerEvent) {
  if event.button != 0 { return }
  @pointers.press(event)

  // A second finger makes a pinch, so whatever the first one began is dropped.
  if @pointers.count() > 1 {
    editing.cancel_press()
  } else {
    editing.press(point_under(event), slack(event))
  }
}

pub fn move(event: PointerEvent) {
  if not event.touch { aiming.point_at(point_under(event), slack(event)) }
  motion = @pointers.move(event) else return
  if lens.is_zoomed and activity.held is some(:ground(_)) { editing.cancel_press() }
  if activity.held is none {
    follow(motion, event.width, event.height)
  } else {
    editing.drag_to(point_under(event), slack(event))
  }
}

pub fn lift(event: PointerEvent) {
  @pointers.lift(event)
  editing.release()
}

pub fn cancel(event: PointerEvent) {
  @pointers.cancel(event)
  editing.cancel_press()
}

// The wheel is left to scroll the page, unless there's something for it to do here.
pub fn turn_wheel(event: PointerEvent) {
  if not (lens.is_zoomed or event.ctrl or event.meta) { return }
  event.prevent_default()
  follow(gestures.wheel(event), event.width, event.height)
}
