// No siding is opened, closed, laid or resized unless a person asked for that.
import test_tabs { BrowserTab, becomes_true, css, open_blank_tab, wait }
import ./rules/tracks { Track }
import ./viewer { drag, knob, lamp, numbers_in, open_world, point_at, press_on, wait_for }

with test_tabs

fn slider(letter: Str) -> Text { "Length of siding {letter}" }

// A siding as the panel shows it, in which one that's absent is never open.
fn shown(tab: BrowserTab, letter: Str) -> Track {
  tab.click("Sidings")
  length = tab.value(slider(letter)).to_int() else panic("a slider holds a number")
  is_open = tab.is_checked("Siding {letter} is open")
  tab.press("escape")
  Track { length, is_open }
}

// Takes the signal box and sends a car to D, after which a change would leave the train unscored.
fn begin_scoring(tab: BrowserTab) {
  for key in ["x", "d"] { tab.press(key) }
  wait_for(tab, "waiting at the crest")
}

// ## By way of 0

type WayBack = one_drag | two_drags | slider | keys

test "a closed siding that's taken to 0 and back is still closed, and the train is still scored" {
  set_time_limit(3m)
  tab = open_world()
  begin_scoring(tab)
  tab.click("Pause")
  match each(WayBack.all) {
    :one_drag => {
      point_at(tab, knob(1, 14))
      tab.pointer_down()
      for length in [F32(0), 14] { point_at(tab, knob(1, length)) }
      tab.pointer_up()
    }
    :two_drags => {
      drag(tab, knob(1, 14), knob(1, 0))
      wait(1s)
      drag(tab, knob(1, 0), knob(1, 14))
    }
    :slider => {
      tab.click("Sidings")
      for length in ["0", "14"] { tab.type(slider("B"), length) }
      tab.press("escape")
    }
    :keys => {
      tab.click("Sidings")
      tab.press_in(slider("B"), "home")
      for _ in 0..14 { tab.press("right") }
      tab.press("escape")
    }
  }

  tab.click("Play")
  wait(1s)
  expect shown(tab, "B") == Track { length: 14, is_open: false }
  expect tab.texts(css("#standing")) == ["Pass 1, par 3"]
}

test "a closed siding that's removed is dragged out closed, and only a press of + lays it open" {
  set_time_limit(5m)
  tab = open_world()
  tab.set_frame_rate(4)
  drag(tab, knob(1, 14), knob(1, 0))
  tab.click("5×")
  wait_for(tab, "Arriving")
  tab.click("1×")
  drag(tab, knob(1, 0), knob(1, 10))
  expect shown(tab, "B") == Track { length: 10, is_open: false }
  drag(tab, knob(1, 10), knob(1, 0))
  wait(1s)
  press_on(tab, knob(1, 0))
  expect shown(tab, "B") == Track { length: 12, is_open: true }
  drag(tab, knob(0, 0), knob(0, 5))
  expect shown(tab, "A") == Track { length: 5, is_open: true }
}

// ## A finger on the panel

// How far along a slider its knob is at this length. The knob is 16 pixels wide.
fn knob_x(tab: BrowserTab, letter: Str, length: Int) -> F64 {
  8 + (tab.bounding_box(slider(letter)).width - 16) * F64(length) / 22
}

fn is_last_line_in_sight(tab: BrowserTab, screen_height: Int) -> Bool {
  line = tab.bounding_box(css("#room"))
  line.y + line.height < F64(screen_height)
}

test "a swipe from a slider only scrolls the panel, and a drag of its knob resizes the siding" {
  set_time_limit(3m)
  (width, height) = each((667, 375), (568, 300))
  tab = open_world(has_touch_screen: true)
  tab.resize(width, height)
  tab.tap("Signal box")
  tab.tap(css("#lever-D"))
  wait_for(tab, "waiting at the crest")
  tab.tap("Sidings")
  expect is_last_line_in_sight(tab, height) == (height == 375)
  bar = tab.bounding_box(slider("D"))
  (x, y) = (bar.width / 5, bar.height / 2)
  tab.finger_down(slider("D"), x, y)
  tab.finger_move(slider("D"), x, y - 80)
  tab.finger_up()
  wait(1s)
  expect tab.value(slider("D")) == "16" and tab.texts(css("#standing")) == ["Pass 1, par 3"]
  expect is_last_line_in_sight(tab, height)

  tab.finger_down(slider("D"), knob_x(tab, "D", 16), y)
  for length in [10, 4] {
    tab.finger_move(slider("D"), knob_x(tab, "D", length), y)
    expect numbers_in(tab, ".siding .number")[3] == length
  }

  tab.finger_up()
  wait(1s)
  expect tab.value(slider("D")) == "4" and tab.texts(css("#standing")) == ["Pass 1, unscored"]
}

// Each slider's value, and each figure that's shown beside one or under them all.
fn readings(tab: BrowserTab) -> List<Text> {
  ["B", "D", "F"].map(letter => tab.value(slider(letter)))
    + tab.texts(css(".siding .number, #room"))
}

// Swipes straight, at a slant, or with a wobble first, and too short a way to scroll or far enough.
const swipes: List<List<(F64, F64)>> = [
  [(0, 8)],
  [(0, 60)],
  [(30, 30), (50, 60)],
  [(-10, 1), (-10, 60)],
  [(2, 30), (-90, 40)],
]

test "no swipe up or down changes a siding, even for a moment, wherever in its row it starts" {
  set_time_limit(5m)
  tab = open_blank_tab()
  tab.add_touch_screen()
  tab.resize(667, each(375, 800))
  tab.visit("/")
  tab.tap("Sidings")
  before = readings(tab)
  row = css(".siding:nth-child(4)")
  (box, bar) = (tab.bounding_box(row), tab.bounding_box(slider("D")))
  knob_at = bar.x - box.x + knob_x(tab, "D", 16)
  for x in [5, bar.x - box.x + 2, box.width / 3, knob_at, knob_at + 6, box.width - 15] {
    for swipe in swipes {
      // A touch that goes nowhere is a press of the switch.
      if x == box.width - 15 and swipe == swipes[0] { continue }
      for direction in [-1.0, 1.0] {
        tab.finger_down(row, x, box.height / 2)
        top = tab.bounding_box(row).y
        expect readings(tab) == before
        for (across, down) in swipe {
          scrolled = top - tab.bounding_box(row).y
          tab.finger_move(row, x + across, box.height / 2 + scrolled + down * direction)
          expect readings(tab) == before
        }

        tab.finger_up()
        expect readings(tab) == before
      }
    }
  }
}

test "a pinch on two sliders resizes neither siding" {
  tab = open_blank_tab()
  tab.add_touch_screen()
  tab.visit("/")
  tab.tap("Sidings")
  before = readings(tab)
  tab.finger_down(slider("B"), 70, 8)
  tab.finger_down(slider("F"), 90, 8, finger: 2)
  tab.finger_move(slider("F"), 150, 8, finger: 2)
  tab.finger_move(slider("B"), 20, 8)
  for finger in [2, 1] { tab.finger_up(finger: finger) }
  expect readings(tab) == before
}

test "a slider still follows the keys and the mouse, once a finger has swiped it" {
  tab = open_blank_tab()
  tab.add_touch_screen()
  tab.visit("/")
  tab.tap("Sidings")
  tab.finger_down(slider("D"), 20, 8)
  tab.finger_move(slider("D"), 20, -40)
  if each(false, true) { tab.cancel_touch() } else { tab.finger_up() }
  tab.press_in(slider("D"), "left")
  expect numbers_in(tab, ".siding .number")[3] == 15
  tab.point_at(slider("D"), knob_x(tab, "D", 3), 8)
  tab.pointer_down()
  expect numbers_in(tab, ".siding .number")[3] == 3
  tab.point_at(slider("D"), knob_x(tab, "D", 4), 60)
  tab.pointer_up()
  expect numbers_in(tab, ".siding .number")[3] == 4
}

// ## Pressing a knob

// In the opening scene, F is 9 long and has been sent three cars.
fn remove_siding_f(tab: BrowserTab) {
  tab.click("Pause")
  press_on(tab, lamp(5, 9))
  drag(tab, knob(5, 9), knob(5, 0))
  wait(1s)
}

test "a click on the knob of a siding that's being removed does nothing, until it's a +" {
  set_time_limit(3m)
  tab = open_world()
  remove_siding_f(tab)
  press_on(tab, knob(5, 3))
  expect shown(tab, "F").length == 0

  // Every car has gone over, and the knob is still behind just three.
  tab.click("5×")
  wait_for(tab, "collecting siding F")
  point_at(tab, knob(5, 3))
  expect tab.is_visible("Siding F will be cut back to hold 0 cars, once this pass is done with it.")

  wait_for(tab, "collecting siding D")
  press_on(tab, knob(5, 0))
  expect shown(tab, "F") == Track { length: 12, is_open: true }
}

test "nor does a press that began before the knob was a +" {
  set_time_limit(3m)
  tab = open_world()
  remove_siding_f(tab)
  tab.click("5×")
  point_at(tab, knob(5, 3))
  tab.pointer_down()
  expect becomes_true(1m, () => tab.is_visible("Press or drag to lay siding F."))
  wait_for(tab, "collecting siding D")
  tab.pointer_up()
  expect shown(tab, "F").length == 0
}
