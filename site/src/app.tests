// The page as a whole. Each feature has its own tests in a file beside this one, and viewer.tests
// has the helpers that they share.
import shading { vec2 }
import test_tabs { css, open_tab, wait }
import ./motion/map
import ./viewer {
  activity, color_of, has_buffer_stop, is_red, knob, look, numbers_in, open_world, point_at, prompt,
  press_on, thread_color, wait_for, world_middle, yard,
}

with test_tabs

test "README.md's first visit goes as it's shown, however long the reader takes to pause" {
  set_time_limit(5m)
  tab = open_world()
  tab.set_frame_rate(4)
  tab.click("5×")
  wait_for(tab, each("Pass 1 of 3: over the hump.", "Pass 3 of 3: collecting"))
  tab.click("1×")

  for key in ["p", "o"] { tab.press(key) }
  wait(3s)
  expect activity(tab) == "The train is in 17 stretches. Joining them takes 3 passes."
  expect numbers_in(tab, ".steps li") == [17, 9, 4, 1]
  tab.press("x")
  expect tab.is_visible("No pass yet, par 3") and prompt(tab) == "Choose a siding for car 24."
  tab.press("n")
  expect prompt(tab) == "The planner would send car 24 to F."
  expect tab.texts(css(".lit strong")) == ["F"]
  tab.press("f")
  expect prompt(tab) == "Choose a siding for car 2."
  for key in ["x", "5"] { tab.press(key) }
  wait_for(tab, "Arriving, as The Old Rattler leaves after 3 passes.")
}

// ## The GPU

test "a browser without WebGPU is told so" {
  tab = open_tab("/")
  wait(1s)
  expect tab.is_visible("This page needs WebGPU.")
}

test "the yard comes back as it was after the GPU is lost" {
  set_time_limit(3m)
  tab = open_world()
  press_on(tab, knob(7, 0))
  tab.lose_gpu(missing_for: 1s)
  wait(6s)
  look(tab)
  expect has_buffer_stop(tab, 7, 12) and is_red(thread_color(tab, 63, 4.5))
}

// ## The header and the clock

test "the header follows a train through its passes" {
  set_time_limit(3m)
  tab = open_world()
  expect tab.is_visible("The Old Rattler, 36 cars")
    and activity(tab) == "Pass 1 of 3: over the hump."
  expect tab.texts(css(".steps li")) == ["17", "9", "4", "1"]
    and tab.count(css(".steps .done")) == 1
  tab.click("5×")
  wait_for(tab, "Pass 1 of 3: collecting siding F.")
  wait_for(tab, "The train is in 9 stretches. Joining them takes 2 passes.")
  expect tab.count(css(".steps .done")) == 2
  wait_for(tab, "Pass 3 of 3: over the hump.")
  wait_for(tab, "In delivery order, and ready to leave.")
  wait_for(tab, "Arriving, as The Old Rattler leaves after 3 passes.")
}

test "nothing moves on while the page is paused" {
  set_time_limit(3m)
  tab = open_world()
  tab.click("5×")
  tab.click("Pause")
  wait(4s)
  expect activity(tab).contains("over the hump")
  tab.click("Play")
  wait(3s)
  expect activity(tab).contains("collecting")
}

// ## Zooming

test "the yard is zoomed by its buttons, or by the wheel" {
  set_time_limit(3m)
  tab = open_world()
  tab.click("Zoom in")
  look(tab)
  gate = map.siding_place(1, 0)
  expect is_red(color_of(tab, world_middle + (gate - world_middle) * 2))
    and not is_red(color_of(tab, gate))
  tab.click("Show all")
  expect tab.is_disabled("Zoom out")
  tab.scroll_by(css(yard), 0, -200)
  expect tab.is_enabled("Zoom out")
}

test "the keys move and zoom the view, once the yard has the focus" {
  set_time_limit(3m)
  tab = open_world()
  tab.click("Pause")
  tab.press_in("How it works", "tab")
  tab.press("+")
  expect tab.is_enabled("Zoom out")
  tab.press("0")
  expect tab.is_disabled("Zoom out")

  // Zoomed in about the middle, siding D's knob is out of sight until the view goes to the right.
  tab.press_in("Zoom in", "enter")
  tab.press("shift+tab")
  for _ in 0..8 { tab.press("right") }
  point_at(tab, world_middle + (knob(3, 16) - vec2(35.85, 6.05)) * 2)
  expect tab.is_visible("Siding D holds 16 cars. Drag to change that.")
}

// ## Keys, and any mix of presses

test "the keys pause, reverse the train and open the help" {
  tab = open_tab("/")
  tab.press("p")
  expect tab.is_visible("Play")
  tab.press("5")
  expect tab.is_visible("Pause") and tab.attribute("5×", "aria-pressed") == "true"
  tab.press("r")
  tab.press("t")
  expect tab.texts(css(".car"))[..3] == ["10", "23", "12"]
  tab.click("Done")
  tab.press("?")
  expect tab.has_text(css("dialog"), "Jumble the train")
  expect tab.has_text(css("dialog"), "Take the signal box, or hand it back")
}

test "the keys turn on the sound, play at twice the speed and open the sidings' panel" {
  set_time_limit(3m)
  tab = open_world()
  tab.click("Pause")
  tab.press("m")
  expect tab.attribute("Sound", "aria-pressed") == "true" and tab.is_visible("Play")
  tab.press("2")
  expect tab.attribute("2×", "aria-pressed") == "true" and tab.is_visible("Pause")
  expect not tab.is_visible("The open sidings hold 49 cars.")
  tab.press("s")
  expect tab.is_visible("The open sidings hold 49 cars.")
}

test "no mix of presses upsets the page" {
  set_time_limit(3m)
  tab = open_tab("/")
  tab.run_random_steps(80)
}
