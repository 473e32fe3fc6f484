import shading { Vec2, vec2 }
import test_tabs { BrowserTab, TestColor, becomes_true, css, open_blank_tab, open_tab, wait }
import ./motion/map

with test_tabs

const yard = "#yard"

// The GPU is drawn in software, so the page only draws when a test looks at it.
fn open_world() -> BrowserTab {
  tab = open_blank_tab()
  tab.add_gpu()
  tab.resize(960, 600)
  tab.set_frame_rate(10)
  tab.set_gpu_drawing(false)
  tab.visit("/")
  wait(300ms)
  tab
}

fn look(tab: BrowserTab) {
  tab.set_gpu_drawing(true)
  wait(200ms)
  tab.set_gpu_drawing(false)
}

// Where a point of the world is on the yard's canvas.
fn on_screen(tab: BrowserTab, at: Vec2) -> (F64, F64) {
  box = tab.bounding_box(css(yard))
  scale = min(box.width / 47.2, box.height / 18.1)
  (box.width / 2 + (F64(at.x) - 23.6) * scale, box.height / 2 + (F64(at.y) - 5.85) * scale)
}

fn color_of(tab: BrowserTab, at: Vec2) -> TestColor {
  (x, y) = on_screen(tab, at)
  tab.color_at(css(yard), x, y)
}

fn is_green(color: TestColor) -> Bool { color.g > color.r + 5 and color.g > color.b + 15 }

test "the main line crosses a meadow, with a stream below it" {
  set_time_limit(3m)
  tab = open_world()
  look(tab)
  expect is_green(color_of(tab, vec2(2, -1))) and not is_green(color_of(tab, vec2(2, 0)))
  water = color_of(tab, vec2(3, 13.6))
  expect water.b > water.r + 40
}

test "a browser without WebGPU is told so" {
  tab = open_tab("/")
  wait(1s)
  expect tab.is_visible("This page needs WebGPU.")
}

fn is_vivid(color: TestColor) -> Bool {
  max(color.r, max(color.g, color.b)) - min(color.r, min(color.g, color.b)) > 90
}

test "cars stand against the buffer stop of an open siding, and none is in the closed one" {
  set_time_limit(3m)
  tab = open_world()
  wait(8s)
  look(tab)
  for (siding, length) in [(2, 11), (3, 16), (4, 13), (5, 9)] {
    expect is_vivid(color_of(tab, map.siding_place(siding, F32(length) - 0.5) + vec2(0, 0.22)))
  }

  expect not is_vivid(color_of(tab, map.siding_place(1, 13.5) + vec2(0, 0.22)))
}

// The color in the tapestry, this far left of the loom's end and this far down, in threads.
fn thread_color(tab: BrowserTab, back: F64, down: F64) -> TestColor {
  box = tab.bounding_box(css("#tapestry"))
  tab.color_at(css("#tapestry"), box.width - back * box.height / 50, down * box.height / 50)
}

fn is_red(color: TestColor) -> Bool {
  color.r > 150 and color.r > 2 * color.g and color.r > 2 * color.b
}

fn is_pink(color: TestColor) -> Bool { color.r > color.g + 60 and color.b > color.g + 50 }

test "a pass weaves a stripe, and the train before it left a rainbow" {
  set_time_limit(3m)
  tab = open_world()
  look(tab)
  expect is_red(thread_color(tab, 63, 4.5)) and is_pink(thread_color(tab, 63, 39.5))
  expect not is_vivid(thread_color(tab, 19, 39.5)) and not is_vivid(thread_color(tab, 19, 4.5))
  wait(15s)
  look(tab)
  expect is_vivid(thread_color(tab, 19, 39.5)) and not is_vivid(thread_color(tab, 19, 4.5))
}

fn activity(tab: BrowserTab) -> Text { tab.texts(css("#activity"))[0] }

fn wait_for(tab: BrowserTab, news: Str) {
  expect becomes_true(3m, () => activity(tab).contains(news))
}

test "the header follows a train through its passes" {
  set_time_limit(3m)
  tab = open_world()
  expect tab.is_visible("The Old Rattler, 36 cars")
    and activity(tab) == "Pass 1 of 3: over the hump."
  expect tab.texts(css(".steps li")) == ["17", "9", "4", "1"]
    and tab.count(css(".steps .done")) == 1
  tab.click("5×")
  wait_for(tab, "Pass 1 of 3: collecting siding F.")
  wait_for(tab, "9 stretches are in order. Joining them takes 2 passes.")
  expect tab.count(css(".steps .done")) == 2
  wait_for(tab, "Pass 3 of 3: over the hump.")
  wait_for(tab, "In delivery order, and ready to leave.")
  wait_for(tab, "Arriving, as The Old Rattler leaves after 3 passes.")
}

test "nothing moves on while the page is paused" {
  set_time_limit(3m)
  tab = open_world()
  tab.click("5×")
  tab.click("Pause")
  wait(4s)
  expect activity(tab).contains("over the hump")
  tab.click("Play")
  wait(3s)
  expect activity(tab).contains("collecting")
}
