// What the page's tests do as a viewer would: wait, point, and look at the picture.
//
// Every visit opens on the same scene: The Old Rattler, partway through the first of three passes.
// A test that only needs the panels can use `open_tab`. There's then no GPU, so time stands still.
import shading { Vec2, vec2 }
import test_tabs { BrowserTab, TestColor, becomes_true, css, open_blank_tab, wait }
import ./motion/map
import ./rules/tracks { SidingId }

pub const yard = "#yard"

// The sidings that are open as a visit begins, with their lengths.
pub const open_sidings: List<(SidingId, F32)> = [(2, 11), (3, 16), (4, 13), (5, 9)]

// ## Time

// The GPU is drawn in software, so the page only draws when a test looks at it.
pub fn open_world(has_touch_screen: Bool = false) -> BrowserTab {
  tab = open_blank_tab()
  tab.add_gpu()
  if has_touch_screen { tab.add_touch_screen() }
  tab.resize(960, 600)
  tab.set_frame_rate(10)
  tab.set_gpu_drawing(false)
  tab.visit("/")
  wait(300ms)
  tab
}

pub fn look(tab: BrowserTab) {
  tab.set_gpu_drawing(true)
  wait(200ms)
  tab.set_gpu_drawing(false)
}

pub fn activity(tab: BrowserTab) -> Text { tab.texts(css("#activity"))[0] }

pub fn numbers_in(tab: BrowserTab, selector: Str) -> List<Int> {
  tab.texts(css(selector)).map(text => text.to_int() else panic("{text} isn't a number"))
}

pub fn wait_for(tab: BrowserTab, news: Str) {
  expect becomes_true(3m, () => activity(tab).contains(news))
}

// ## The signal box

pub fn prompt(tab: BrowserTab) -> Text { tab.texts(css("#prompt"))[0] }

pub fn lever_label(tab: BrowserTab, letter: Str) -> Text? {
  tab.attribute(css("#lever-{letter}"), "aria-label")
}

// ## Places

// These figures are in cars' lengths. They're written out here, and not taken from the code that
// they check. Zoomed out, the canvas just fits this much of the world, from (0, -3.2) to (47.8,
// 15.3).
const world_size = vec2(47.8, 18.5)
pub const world_middle = vec2(23.9, 6.05)

// Where a point of the world is on the yard's canvas, while that's zoomed out.
pub fn on_screen(tab: BrowserTab, at: Vec2) -> (F64, F64) {
  box = tab.bounding_box(css(yard))
  scale = min(box.width / F64(world_size.x), box.height / F64(world_size.y))
  offset = at - world_middle
  (box.width / 2 + F64(offset.x) * scale, box.height / 2 + F64(offset.y) * scale)
}

// The junction is at 6, and a standing train's tail is 0.8 clear of it.
const standing_tail: F32 = 6.8

// The middle of a car in a train that's standing on the lead.
pub fn standing_car(place: Int) -> Vec2 { vec2(standing_tail + F32(place) + 0.5, 0) }

// A siding's knob is a little beyond its end, and the lamp with its letter is beyond that.
pub fn knob(siding: SidingId, length: F32) -> Vec2 { map.siding_place(siding, length + 0.85) }

pub fn lamp(siding: SidingId, length: F32) -> Vec2 { map.siding_place(siding, length + 1.9) }

// ## The pointer

pub fn point_at(tab: BrowserTab, at: Vec2) {
  (x, y) = on_screen(tab, at)
  tab.point_at(css(yard), x, y)
}

pub fn drag(tab: BrowserTab, from: Vec2, to: Vec2) {
  point_at(tab, from)
  tab.pointer_down()
  point_at(tab, to)
  tab.pointer_up()
}

pub fn press_on(tab: BrowserTab, at: Vec2) { drag(tab, at, at) }

// ## The picture

pub fn color_of(tab: BrowserTab, at: Vec2) -> TestColor {
  (x, y) = on_screen(tab, at)
  tab.color_at(css(yard), x, y)
}

// The color in the tapestry, this far left of the loom's end and this far down, in threads. The
// canvas is 50 threads high.
pub fn thread_color(tab: BrowserTab, back: F64, down: F64) -> TestColor {
  box = tab.bounding_box(css("#tapestry"))
  tab.color_at(css("#tapestry"), box.width - back * box.height / 50, down * box.height / 50)
}

// Whether any pixel on a short line has a color of this kind.
pub fn crosses(tab: BrowserTab, from: Vec2, to: Vec2, is_sought: fn(TestColor) -> Bool) -> Bool {
  steps = ((to - from).length() * 20).to_int_clamped()
  for step in 0..=steps {
    if is_sought(color_of(tab, from.mix(to, F32(step) / F32(steps)))) { return true }
  }

  false
}

// This looks beside the white patch in the middle of the red beam.
pub fn has_buffer_stop(tab: BrowserTab, siding: SidingId, length: F32) -> Bool {
  is_red(color_of(tab, map.siding_place(siding, length + 0.1) + vec2(0, 0.27)))
}

// ## Kinds of color

pub fn brightness(color: TestColor) -> Int { color.r + color.g + color.b }

pub fn is_vivid(color: TestColor) -> Bool {
  max(color.r, max(color.g, color.b)) - min(color.r, min(color.g, color.b)) > 90
}

pub fn is_pale(color: TestColor) -> Bool { min(color.r, min(color.g, color.b)) > 170 }

pub fn is_red(color: TestColor) -> Bool {
  color.r > 150 and color.r > 2 * color.g and color.r > 2 * color.b
}

pub fn is_pink(color: TestColor) -> Bool { color.r > color.g + 60 and color.b > color.g + 50 }

pub fn is_green(color: TestColor) -> Bool { color.g > color.r + 5 and color.g > color.b + 15 }

pub fn is_blue(color: TestColor) -> Bool { color.b > 150 and color.b > color.r + 50 }

pub fn is_water(color: TestColor) -> Bool { color.b > color.r + 40 }

pub fn is_ink(color: TestColor) -> Bool { brightness(color) < 200 }

pub fn is_amber(color: TestColor) -> Bool {
  color.r > 220 and 140 < color.g < 215 and color.b < 100
}
