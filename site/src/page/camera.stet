// Which part of the world the yard's canvas shows.
import shading { Camera2d, Vec2, vec2 }
import extra/gestures { Motion }
import extra/zoomable/zoom { Extent, Zoom }
import ../motion/map

pub const closest: F64 = 6
const yard_size = map.bottom_right - map.top_left

// `canvas` is the canvas's size on the page. When it's zoomed out, it shows the whole yard.
pub data Viewpoint { canvas: Vec2 = vec2(1, 1), zoom: Zoom = Zoom() }

fn Viewpoint.fitted_scale(self) -> F32 { min(@canvas.x / yard_size.x, @canvas.y / yard_size.y) }

// The size of one of the page's pixels, in the world's units.
pub fn Viewpoint.pixel(self) -> F32 { 1 / (@fitted_scale() * F32(@zoom.scale)) }

pub fn Viewpoint.camera(self) -> Camera2d {
  size = @canvas * @pixel()
  middle = map.top_left + yard_size * vec2(F32(@zoom.x), F32(@zoom.y))
  Camera2d { top_left: middle - size / 2, size }
}

pub fn Viewpoint.point_under(self, on_canvas: Vec2) -> Vec2 {
  @camera().top_left + on_canvas * @pixel()
}

pub fn Viewpoint.follow(edit self, motion: Motion) {
  picture = yard_size * @fitted_scale()
  @zoom.follow(
    motion,
    Extent(F64(@canvas.x), F64(picture.x)),
    Extent(F64(@canvas.y), F64(picture.y)),
    closest,
  )
}

// A motion that goes nowhere still brings the yard back to the middle of a canvas that has grown.
pub fn Viewpoint.resize(edit self, canvas: Vec2) {
  @canvas = canvas.max(vec2(1, 1))
  @follow(Motion { x: 0, y: 0 })
}

test "zooming in keeps the same place under the pointer" {
  var viewpoint = Viewpoint {}
  viewpoint.resize(vec2(1000, 380))
  before = viewpoint.point_under(vec2(300, 200))
  viewpoint.follow(Motion { x: 300, y: 200, scale: 3 })
  expect (viewpoint.point_under(vec2(300, 200)) - before).length() < 0.01
  expect viewpoint.camera().size.x < yard_size.x / 2
}
