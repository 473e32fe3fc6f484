// The sidings' controls, in the yard and in their panel. No siding is opened, closed, laid or
// resized unless a person asked for that.
import shading { vec2 }
import test_tabs { BrowserTab, becomes_true, css, open_blank_tab, open_tab, wait }
import ./motion/map
import ./rules/tracks { Track }
import ./viewer {
  activity, color_of, drag, has_buffer_stop, is_amber, is_green, is_red, knob, lamp, look,
  numbers_in, on_screen, open_sidings, open_world, point_at, press_on, wait_for, yard,
}

with test_tabs

fn slider(letter: Str) -> Text { "Length of siding {letter}" }

// A siding as the panel shows it, in which one that's absent is never open.
fn shown(tab: BrowserTab, letter: Str) -> Track {
  tab.click("Sidings")
  length = tab.value(slider(letter)).to_int() else panic("a slider holds a number")
  is_open = tab.is_checked("Siding {letter} is open")
  tab.press("escape")
  Track { length, is_open }
}

// Takes the signal box and sends a car to D, after which a change would leave the train unscored.
fn begin_scoring(tab: BrowserTab) {
  for key in ["x", "d"] { tab.press(key) }
  wait_for(tab, "waiting at the crest")
}

// ## The controls

test "a siding is added, shortened and opened by its controls" {
  set_time_limit(3m)
  tab = open_world()
  tab.click("Pause")
  look(tab)
  expect not has_buffer_stop(tab, 7, 12) and has_buffer_stop(tab, 1, 14)
  expect is_red(color_of(tab, lamp(1, 14) + vec2(0.28, 0)))
    and is_red(color_of(tab, map.siding_place(1, 0)))

  press_on(tab, knob(7, 0))
  press_on(tab, lamp(1, 14))
  drag(tab, knob(1, 14), knob(1, 6))
  wait(1500ms)
  expect tab.texts(css("#caption")) == ["Siding B holds 6 cars. Drag to change that."]
  look(tab)
  expect has_buffer_stop(tab, 7, 12)
    and has_buffer_stop(tab, 1, 6)
    and not has_buffer_stop(tab, 1, 14)
  expect is_green(color_of(tab, lamp(1, 6) + vec2(0.28, 0)))
    and not is_red(color_of(tab, map.siding_place(1, 0)))
}

test "pointing at a siding's letter says whether a press will open it or close it" {
  set_time_limit(3m)
  tab = open_world()
  tab.click("Pause")
  point_at(tab, lamp(1, 14))
  expect tab.is_visible("Press to open siding B.")
  point_at(tab, lamp(2, 11))
  expect tab.is_visible("Press to close siding C.")
}

test "a finger drags a knob, and two fingers zoom" {
  set_time_limit(3m)
  tab = open_world(has_touch_screen: true)
  ((x, y), (shorter, _)) = (on_screen(tab, knob(1, 14)), on_screen(tab, knob(1, 4)))
  tab.finger_down(css(yard), x, y)
  tab.finger_move(css(yard), shorter, y)
  tab.finger_up()
  tab.click("Sidings")
  expect tab.value("Length of siding B") == "4" and tab.is_disabled("Zoom out")
  tab.press("escape")

  tab.finger_down(css(yard), 400, 30)
  tab.finger_down(css(yard), 450, 30, finger: 2)
  tab.finger_move(css(yard), 550, 30, finger: 2)
  expect tab.is_enabled("Zoom out")
}

test "the sidings can be changed from their panel" {
  tab = open_tab("/")
  tab.click("Sidings")
  expect tab.is_visible("The open sidings hold 49 cars.") and tab.is_disabled("Siding A is open")
  tab.click("Siding B is open")
  expect tab.is_visible("The open sidings hold 63 cars.")
  expect activity(tab) == "Pass 1 of 3: over the hump."
  tab.type("Length of siding A", "5")
  tab.type("Length of siding D", "2")
  expect tab.is_visible("The open sidings hold 54 cars.") and tab.is_checked("Siding A is open")
  for siding in ["B", "C", "E"] { tab.click("Siding {siding} is open") }
  expect activity(tab) == "Pass 1 cut short. The sidings need room for 20 more cars."
}

// ## What a change does to the train

test "a train waits when too many sidings are closed, and the header says why" {
  set_time_limit(3m)
  tab = open_world()
  press_on(tab, lamp(3, 16))
  expect activity(tab) == "The sidings need room for 3 more cars."
  press_on(tab, lamp(2, 11))
  press_on(tab, lamp(4, 13))
  expect activity(tab) == "Pass 1 cut short. Sorting takes at least two open sidings."
  press_on(tab, lamp(1, 14))
  drag(tab, knob(1, 14), knob(1, 22))
  drag(tab, knob(5, 9), knob(5, 22))
  expect activity(tab) == "Pass 1 of 6 cut short: collecting siding F."
}

test "with every siding closed in mid-pass, no more cars go over, and the whole train waits" {
  set_time_limit(3m)
  tab = open_world()
  tab.click("Train")
  not_humped = numbers_in(tab, ".car")
  tab.click("Done")
  for (siding, length) in open_sidings { press_on(tab, lamp(siding, length)) }
  tab.click("5×")
  wait(10s)
  expect activity(tab) == "Pass 1 cut short. Sorting takes at least two open sidings."
  expect tab.count(css(".steps li")) == 2 and tab.count(css(".steps .done")) == 2
  tab.click("Train")
  expect not_humped.size == 22 and numbers_in(tab, ".car")[14..] == not_humped
}

test "a siding that's closed and shortened during a pass shows amber until its cars have left" {
  set_time_limit(3m)
  tab = open_world()
  press_on(tab, lamp(5, 9))
  drag(tab, knob(5, 9), knob(5, 1))

  // It has been sent three cars.
  wait(300ms)
  point_at(tab, knob(5, 3))
  expect tab.is_visible("Siding F will be cut back to hold 1 car, once this pass is done with it.")
  look(tab)
  expect is_amber(color_of(tab, lamp(5, 3) + vec2(0.28, 0))) and has_buffer_stop(tab, 5, 3)
  expect is_amber(color_of(tab, map.siding_place(5, 1) + vec2(0, 0.47)))

  tab.click("5×")
  wait_for(tab, "collecting siding D")
  look(tab)
  expect is_red(color_of(tab, lamp(5, 1) + vec2(0.28, 0))) and has_buffer_stop(tab, 5, 1)
  expect is_red(color_of(tab, map.siding_place(5, 0)))
}

test "sidings that are closed and opened again cost no pass, but only while paused" {
  set_time_limit(3m)
  is_paused = each(true, false)
  tab = open_world()
  if is_paused { tab.click("Pause") }
  for _ in 0..2 {
    for (siding, length) in [(3, 16), (4, 13)] { press_on(tab, lamp(siding, F32(length))) }
    wait(300ms)
  }

  tab.click("1×")
  wait(300ms)
  if is_paused {
    expect activity(tab) == "Pass 1 of 3: over the hump."

    // This pass is as it was. The later ones are planned afresh, as after any change.
    expect tab.texts(css(".steps li")) == ["17", "9", "3", "1"]
  } else {
    expect activity(tab) == "Pass 1 of 4 cut short: collecting siding F."
  }
}

// ## By way of 0

type WayBack = one_drag | two_drags | slider | keys

test "a closed siding that's taken to 0 and back is still closed, and the train is still scored" {
  set_time_limit(3m)
  tab = open_world()
  begin_scoring(tab)
  tab.click("Pause")
  match each(WayBack.all) {
    :one_drag => {
      point_at(tab, knob(1, 14))
      tab.pointer_down()
      for length in [F32(0), 14] { point_at(tab, knob(1, length)) }
      tab.pointer_up()
    }
    :two_drags => {
      drag(tab, knob(1, 14), knob(1, 0))
      wait(1s)
      drag(tab, knob(1, 0), knob(1, 14))
    }
    :slider => {
      tab.click("Sidings")
      for length in ["0", "14"] { tab.type(slider("B"), length) }
      tab.press("escape")
    }
    :keys => {
      tab.click("Sidings")
      tab.press_in(slider("B"), "home")
      for _ in 0..14 { tab.press("right") }
      tab.press("escape")
    }
  }

  tab.click("Play")
  wait(1s)
  expect shown(tab, "B") == Track { length: 14, is_open: false }
  expect tab.texts(css("#standing")) == ["Pass 1, par 3"]
}

test "a closed siding that's removed is dragged out closed, and only a press of + lays it open" {
  set_time_limit(5m)
  tab = open_world()
  tab.set_frame_rate(4)
  drag(tab, knob(1, 14), knob(1, 0))
  tab.click("5×")
  wait_for(tab, "Arriving")
  tab.click("1×")
  drag(tab, knob(1, 0), knob(1, 10))
  expect shown(tab, "B") == Track { length: 10, is_open: false }
  drag(tab, knob(1, 10), knob(1, 0))
  wait(1s)
  press_on(tab, knob(1, 0))
  expect shown(tab, "B") == Track { length: 12, is_open: true }
  drag(tab, knob(0, 0), knob(0, 5))
  expect shown(tab, "A") == Track { length: 5, is_open: true }
}

// ## A finger on the panel

// How far along a slider its knob is at this length. The knob is 16 pixels wide.
fn knob_x(tab: BrowserTab, letter: Str, length: Int) -> F64 {
  8 + (tab.bounding_box(slider(letter)).width - 16) * F64(length) / 22
}

fn is_last_line_in_sight(tab: BrowserTab, screen_height: Int) -> Bool {
  line = tab.bounding_box(css("#room"))
  line.y + line.height < F64(screen_height)
}

test "a swipe from a slider only scrolls the panel, and a drag of its knob resizes the siding" {
  set_time_limit(3m)
  (width, height) = each((667, 375), (568, 300))
  tab = open_world(has_touch_screen: true)
  tab.resize(width, height)
  tab.tap("Signal box")
  tab.tap(css("#lever-D"))
  wait_for(tab, "waiting at the crest")
  tab.tap("Sidings")
  expect is_last_line_in_sight(tab, height) == (height == 375)
  bar = tab.bounding_box(slider("D"))
  (x, y) = (bar.width / 5, bar.height / 2)
  tab.finger_down(slider("D"), x, y)
  tab.finger_move(slider("D"), x, y - 80)
  tab.finger_up()
  wait(1s)
  expect tab.value(slider("D")) == "16" and tab.texts(css("#standing")) == ["Pass 1, par 3"]
  expect is_last_line_in_sight(tab, height)

  tab.finger_down(slider("D"), knob_x(tab, "D", 16), y)
  for length in [10, 4] {
    tab.finger_move(slider("D"), knob_x(tab, "D", length), y)
    expect numbers_in(tab, ".siding .number")[3] == length
  }

  tab.finger_up()
  wait(1s)
  expect tab.value(slider("D")) == "4" and tab.texts(css("#standing")) == ["Pass 1, unscored"]
}

// Each slider's value, and each figure that's shown beside one or under them all.
fn readings(tab: BrowserTab) -> List<Text> {
  ["B", "D", "F"].map(letter => tab.value(slider(letter)))
    + tab.texts(css(".siding .number, #room"))
}

// Swipes straight, at a slant, or with a wobble first, and too short a way to scroll or far enough.
const swipes: List<List<(F64, F64)>> = [
  [(0, 8)],
  [(0, 60)],
  [(30, 30), (50, 60)],
  [(-10, 1), (-10, 60)],
  [(2, 30), (-90, 40)],
]

test "no swipe up or down changes a siding, even for a moment, wherever in its row it starts" {
  set_time_limit(5m)
  tab = open_blank_tab()
  tab.add_touch_screen()
  tab.resize(667, each(375, 800))
  tab.visit("/")
  tab.tap("Sidings")
  before = readings(tab)
  row = css(".siding:nth-child(4)")
  (box, bar) = (tab.bounding_box(row), tab.bounding_box(slider("D")))
  knob_at = bar.x - box.x + knob_x(tab, "D", 16)
  for x in [5, bar.x - box.x + 2, box.width / 3, knob_at, knob_at + 6, box.width - 15] {
    for swipe in swipes {
      // A touch that goes nowhere is a press of the switch.
      if x == box.width - 15 and swipe == swipes[0] { continue }
      for direction in [-1.0, 1.0] {
        tab.finger_down(row, x, box.height / 2)
        top = tab.bounding_box(row).y
        expect readings(tab) == before
        for (across, down) in swipe {
          scrolled = top - tab.bounding_box(row).y
          tab.finger_move(row, x + across, box.height / 2 + scrolled + down * direction)
          expect readings(tab) == before
        }

        tab.finger_up()
        expect readings(tab) == before
      }
    }
  }
}

test "a pinch on two sliders resizes neither siding" {
  tab = open_blank_tab()
  tab.add_touch_screen()
  tab.visit("/")
  tab.tap("Sidings")
  before = readings(tab)
  tab.finger_down(slider("B"), 70, 8)
  tab.finger_down(slider("F"), 90, 8, finger: 2)
  tab.finger_move(slider("F"), 150, 8, finger: 2)
  tab.finger_move(slider("B"), 20, 8)
  for finger in [2, 1] { tab.finger_up(finger: finger) }
  expect readings(tab) == before
}

test "a slider still follows the keys and the mouse, once a finger has swiped it" {
  tab = open_blank_tab()
  tab.add_touch_screen()
  tab.visit("/")
  tab.tap("Sidings")
  tab.finger_down(slider("D"), 20, 8)
  tab.finger_move(slider("D"), 20, -40)
  if each(false, true) { tab.cancel_touch() } else { tab.finger_up() }
  tab.press_in(slider("D"), "left")
  expect numbers_in(tab, ".siding .number")[3] == 15
  tab.point_at(slider("D"), knob_x(tab, "D", 3), 8)
  tab.pointer_down()
  expect numbers_in(tab, ".siding .number")[3] == 3
  tab.point_at(slider("D"), knob_x(tab, "D", 4), 60)
  tab.pointer_up()
  expect numbers_in(tab, ".siding .number")[3] == 4
}

// ## Pressing a knob

// In the opening scene, F is 9 long and has been sent three cars.
fn remove_siding_f(tab: BrowserTab) {
  tab.click("Pause")
  press_on(tab, lamp(5, 9))
  drag(tab, knob(5, 9), knob(5, 0))
  wait(1s)
}

test "a click on the knob of a siding that's being removed does nothing, until it's a +" {
  set_time_limit(3m)
  tab = open_world()
  remove_siding_f(tab)
  press_on(tab, knob(5, 3))
  expect shown(tab, "F").length == 0

  // Every car has gone over, and the knob is still behind just three.
  tab.click("5×")
  wait_for(tab, "collecting siding F")
  point_at(tab, knob(5, 3))
  expect tab.is_visible("Siding F will be cut back to hold 0 cars, once this pass is done with it.")

  wait_for(tab, "collecting siding D")
  press_on(tab, knob(5, 0))
  expect shown(tab, "F") == Track { length: 12, is_open: true }
}

test "nor does a press that began before the knob was a +" {
  set_time_limit(3m)
  tab = open_world()
  remove_siding_f(tab)
  tab.click("5×")
  point_at(tab, knob(5, 3))
  tab.pointer_down()
  expect becomes_true(1m, () => tab.is_visible("Press or drag to lay siding F."))
  wait_for(tab, "collecting siding D")
  tab.pointer_up()
  expect shown(tab, "F").length == 0
}
