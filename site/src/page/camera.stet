// Which part of the world a canvas shows.
import shading { Camera2d, Vec2 }
import ../motion/map

// The whole yard, in the middle of a canvas that's this many pixels in size.
pub fn fitted(canvas_size: Vec2) -> Camera2d {
  yard_size = map.bottom_right - map.top_left
  size = canvas_size * max(yard_size.x / canvas_size.x, yard_size.y / canvas_size.y)
  Camera2d { top_left: map.top_left + (yard_size - size) / 2, size }
}
