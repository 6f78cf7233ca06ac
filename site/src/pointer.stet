// Turns the mouse and fingers into presses on the map, and into panning and zooming it.
import extra/gestures { Motion, Pointers }
import extra/zoomable/zoom { Extent, Zoom }
import ./aiming
import ./farm { height, point_near, width }
import ./game
import ./geometry { Point }

const most_zoom = 4.0

var pointers = Pointers.new()
var lens = Zoom.new()

pub live is_zoomed = @lens.scale > 1.0
pub live can_zoom_in = @lens.scale < most_zoom

// The part of the farm that's in view.
live view_width = F64(width) / @lens.scale
live view_height = F64(height) / @lens.scale
live left = @lens.x * F64(width) - @view_width / 2.0
live top = @lens.y * F64(height) - @view_height / 2.0
pub live view_box = "{@left} {@top} {@view_width} {@view_height}"

fn point_under(event: PointerEvent) -> Point {
  scale = @view_width / event.width
  point_near(@left + event.x * scale, @top + event.y * scale)
}

// How far a press may miss, in centimeters. A finger is less exact than a mouse.
fn slack(event: PointerEvent) -> Int {
  pixels = if event.touch { 18.0 } else { 14.0 }
  (pixels * @view_width / event.width).to_int_clamped()
}

fn follow(motion: Motion, frame_width: F64, frame_height: F64) {
  (across, down) = (Extent(frame_width, frame_width), Extent(frame_height, frame_height))
  @lens.follow(motion, across, down, most_zoom)
}

pub fn press(event: PointerEvent) {
  if event.button != 0 { return }
  @pointers.press(event)

  // A second finger makes a pinch, so whatever the first one began is dropped.
  if @pointers.count() > 1 {
    game.cancel_press()
  } else {
    game.press(point_under(event), slack(event))
  }
}

pub fn move(event: PointerEvent) {
  if not event.touch { aiming.point_at(point_under(event), slack(event)) }
  motion = @pointers.move(event) else return
  if @is_zoomed and game.held is some(:ground(_)) { game.cancel_press() }
  if game.held is none {
    follow(motion, event.width, event.height)
  } else {
    game.drag(point_under(event), slack(event))
  }
}

pub fn lift(event: PointerEvent) {
  @pointers.lift(event)
  game.release()
}

pub fn cancel(event: PointerEvent) {
  @pointers.cancel(event)
  game.cancel_press()
}

// The wheel is left to scroll the page, unless there's something for it to do here.
pub fn turn_wheel(event: PointerEvent) {
  if not (@is_zoomed or event.ctrl or event.meta) { return }
  event.prevent_default()
  follow(gestures.wheel(event), event.width, event.height)
}

// Zooms about the middle of the view, and a factor of 0 shows the whole farm.
pub fn zoom_by(factor: F64) {
  if factor == 0.0 {
    @lens = Zoom.new()
  } else {
    follow(Motion { x: 2.0, y: 1.5, scale: factor }, 4.0, 3.0)
  }
}

// Comes as near to that as it can without showing what's beyond the farm.
pub fn center_on(point: Point) {
  @lens = Zoom.new(@lens.scale, F64(point.x) / F64(width), F64(point.y) / F64(height))
  zoom_by(1.0)
}
