// Which part of the farm is in view.
import extra/gestures { Motion }
import extra/zoomable/zoom { Extent, Zoom }
import ./farm { height, point_near, width }
import ./game
import ./geometry { Point }

const most_zoom = 4.0

var shown = Zoom.new()
var is_screen_small = false

pub live is_zoomed = @shown.scale > 1.0
pub live can_zoom_in = @shown.scale < most_zoom

live view_width = F64(width) / @shown.scale
live view_height = F64(height) / @shown.scale
live left = @shown.x * F64(width) - @view_width / 2.0
live top = @shown.y * F64(height) - @view_height / 2.0
pub live view_box = "{@left} {@top} {@view_width} {@view_height}"

// How much to enlarge labels and junctions, so that they can be read at any size of map.
pub live mark_scale = (if @is_screen_small { 1.9 } else { 1.0 }) / @shown.scale.sqrt()

pub fn point_under(event: PointerEvent) -> Point {
  point_near(@left + event.x * pixel_size(event), @top + event.y * pixel_size(event))
}

// In centimeters.
pub fn pixel_size(event: PointerEvent) -> F64 { @view_width / event.width }

pub fn follow(motion: Motion, frame_width: F64, frame_height: F64) {
  (across, down) = (Extent(frame_width, frame_width), Extent(frame_height, frame_height))
  @shown.follow(motion, across, down, most_zoom)
}

// Zooms about the middle of the view, and a factor of 0 shows the whole farm.
pub fn zoom_by(factor: F64) {
  if factor == 0.0 {
    @shown = Zoom.new()
  } else {
    follow(Motion { x: 2.0, y: 1.5, scale: factor }, 4.0, 3.0)
  }
}

// Comes as near to that as it can without showing what's beyond the farm.
pub fn center_on(point: Point) {
  @shown = Zoom.new(@shown.scale, F64(point.x) / F64(width), F64(point.y) / F64(height))
  zoom_by(1.0)
}

task show_new_farm_whole {
  restart on game.number

  zoom_by(0.0)
}

task watch_screen {
  loop {
    (screen_width, screen_height) = Window.size()
    @is_screen_small = screen_width <= 600 or screen_height <= 450
    await Window.wait_for(["resize"])
  }
}
