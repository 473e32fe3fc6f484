// Every visit opens on the same scene: The Old Rattler, partway through the first of three passes.
import shading { vec2 }
import test_tabs { BoundingBox, becomes_true, css, open_tab, wait }
import ./motion/map
import ./viewer {
  activity, brightness, color_of, crosses, drag, has_buffer_stop, is_amber, is_blue, is_green,
  is_ink, is_pale, is_pink, is_red, is_vivid, is_water, knob, lamp, lever_label, prompt, look,
  numbers_in, on_screen, open_world, point_at, press_on, standing_car, thread_color, wait_for, yard,
}

with test_tabs

test "the main line crosses a meadow, with the hump, its buildings and a stream below" {
  set_time_limit(3m)
  tab = open_world()
  look(tab)
  expect is_green(color_of(tab, vec2(2, -1))) and not is_green(color_of(tab, vec2(2, 0)))
  expect is_water(color_of(tab, vec2(3, 13.6)))

  (sunny_side, shady_side) = (map.crest_place - vec2(1, 1.8), map.crest_place + vec2(1, 1.8))
  expect brightness(color_of(tab, sunny_side)) > brightness(color_of(tab, shady_side)) * 5 / 4
  (cottage, tower) = (color_of(tab, vec2(8, 13.5)), color_of(tab, vec2(10.2, 5.1)))
  expect cottage.r > cottage.g + 25 and tower.b > tower.r + 10
}

test "a browser without WebGPU is told so" {
  tab = open_tab("/")
  wait(1s)
  expect tab.is_visible("This page needs WebGPU.")
}

test "cars stand against the buffer stop of an open siding, and none is in the closed one" {
  set_time_limit(3m)
  tab = open_world()
  wait(8s)
  look(tab)
  for (siding, length) in [(2, 11), (3, 16), (4, 13), (5, 9)] {
    expect is_vivid(color_of(tab, map.siding_place(siding, F32(length) - 0.5) + vec2(0, 0.22)))
  }

  expect not is_vivid(color_of(tab, map.siding_place(1, 13.5) + vec2(0, 0.22)))
}

test "a pass weaves a stripe, and the train before it left a rainbow" {
  set_time_limit(3m)
  tab = open_world()
  look(tab)
  expect is_red(thread_color(tab, 63, 4.5)) and is_pink(thread_color(tab, 63, 39.5))
  expect not is_vivid(thread_color(tab, 19, 39.5)) and not is_vivid(thread_color(tab, 19, 4.5))
  wait(15s)
  look(tab)
  expect is_vivid(thread_color(tab, 19, 39.5)) and not is_vivid(thread_color(tab, 19, 4.5))
}

test "the header follows a train through its passes" {
  set_time_limit(3m)
  tab = open_world()
  expect tab.is_visible("The Old Rattler, 36 cars")
    and activity(tab) == "Pass 1 of 3: over the hump."
  expect tab.texts(css(".steps li")) == ["17", "9", "4", "1"]
    and tab.count(css(".steps .done")) == 1
  tab.click("5×")
  wait_for(tab, "Pass 1 of 3: collecting siding F.")
  wait_for(tab, "The train is in 9 stretches. Joining them takes 2 passes.")
  expect tab.count(css(".steps .done")) == 2
  wait_for(tab, "Pass 3 of 3: over the hump.")
  wait_for(tab, "In delivery order, and ready to leave.")
  wait_for(tab, "Arriving, as The Old Rattler leaves after 3 passes.")
}

test "nothing moves on while the page is paused" {
  set_time_limit(3m)
  tab = open_world()
  tab.click("5×")
  tab.click("Pause")
  wait(4s)
  expect activity(tab).contains("over the hump")
  tab.click("Play")
  wait(3s)
  expect activity(tab).contains("collecting")
}

test "a siding is added, shortened and opened by its controls" {
  set_time_limit(3m)
  tab = open_world()
  tab.click("Pause")
  look(tab)
  expect not has_buffer_stop(tab, 7, 12) and has_buffer_stop(tab, 1, 14)
  expect is_red(color_of(tab, lamp(1, 14) + vec2(0.28, 0)))
    and is_red(color_of(tab, map.siding_place(1, 0)))

  press_on(tab, knob(7, 0))
  press_on(tab, lamp(1, 14))
  drag(tab, knob(1, 14), knob(1, 6))
  wait(1500ms)
  expect tab.texts(css("#hint")) == ["Siding B holds 6 cars. Drag to change that."]
  look(tab)
  expect has_buffer_stop(tab, 7, 12)
    and has_buffer_stop(tab, 1, 6)
    and not has_buffer_stop(tab, 1, 14)
  expect is_green(color_of(tab, lamp(1, 6) + vec2(0.28, 0)))
    and not is_red(color_of(tab, map.siding_place(1, 0)))
}

test "pointing at a siding's letter says whether a press will open it or close it" {
  set_time_limit(3m)
  tab = open_world()
  tab.click("Pause")
  point_at(tab, lamp(1, 14))
  expect tab.is_visible("Press to open siding B.")
  point_at(tab, lamp(2, 11))
  expect tab.is_visible("Press to close siding C.")
}

test "a train waits when too many sidings are closed, and the header says why" {
  set_time_limit(3m)
  tab = open_world()
  press_on(tab, lamp(3, 16))
  expect activity(tab) == "The sidings need room for 3 more cars."
  press_on(tab, lamp(2, 11))
  press_on(tab, lamp(4, 13))
  expect activity(tab) == "Pass 1 cut short. Sorting takes at least two open sidings."
  press_on(tab, lamp(1, 14))
  drag(tab, knob(1, 14), knob(1, 22))
  drag(tab, knob(5, 9), knob(5, 22))
  expect activity(tab) == "Pass 1 of 6 cut short: collecting siding F."
}

test "with every siding closed in mid-pass, no more cars go over, and the whole train waits" {
  set_time_limit(3m)
  tab = open_world()
  tab.click("Train")
  not_humped = numbers_in(tab, ".car")
  tab.click("Done")
  for (siding, length) in [(2, 11), (3, 16), (4, 13), (5, 9)] {
    press_on(tab, lamp(siding, F32(length)))
  }

  tab.click("5×")
  wait(10s)
  expect activity(tab) == "Pass 1 cut short. Sorting takes at least two open sidings."
  expect tab.count(css(".steps li")) == 2 and tab.count(css(".steps .done")) == 2
  tab.click("Train")
  expect not_humped.size == 22 and numbers_in(tab, ".car")[14..] == not_humped
}

test "sidings that are closed and opened again cost no pass, but only while paused" {
  set_time_limit(3m)
  is_paused = each(true, false)
  tab = open_world()
  if is_paused { tab.click("Pause") }
  for _ in 0..2 {
    for (siding, length) in [(3, 16), (4, 13)] { press_on(tab, lamp(siding, F32(length))) }
    wait(300ms)
  }

  tab.click("1×")
  wait(300ms)
  if is_paused {
    expect activity(tab) == "Pass 1 of 3: over the hump."

    // This pass is as it was. The later ones are planned afresh, as after any change.
    expect tab.texts(css(".steps li")) == ["17", "9", "3", "1"]
  } else {
    expect activity(tab) == "Pass 1 of 4 cut short: collecting siding F."
  }
}

test "the yard is zoomed by its buttons, or by the wheel" {
  set_time_limit(3m)
  tab = open_world()
  tab.click("Zoom in")
  look(tab)
  (gate, middle) = (map.siding_place(1, 0), vec2(23.9, 6.05))
  expect is_red(color_of(tab, middle + (gate - middle) * 2)) and not is_red(color_of(tab, gate))
  tab.click("Show all")
  expect tab.is_disabled("Zoom out")
  tab.scroll_by(css(yard), 0, -200)
  expect tab.is_enabled("Zoom out")
}

test "the keys move and zoom the view, once the yard has the focus" {
  set_time_limit(3m)
  tab = open_world()
  tab.click("Pause")
  tab.press_in("How it works", "tab")
  tab.press("+")
  expect tab.is_enabled("Zoom out")
  tab.press("0")
  expect tab.is_disabled("Zoom out")

  // Zoomed in about the middle, siding D's knob is out of sight until the view goes to the right.
  tab.press_in("Zoom in", "enter")
  tab.press("shift+tab")
  for _ in 0..8 { tab.press("right") }
  point_at(tab, vec2(23.9, 6.05) + (knob(3, 16) - vec2(35.85, 6.05)) * 2)
  expect tab.is_visible("Siding D holds 16 cars. Drag to change that.")
}

test "a car is picked up, and put down elsewhere in the train" {
  set_time_limit(3m)
  tab = open_world()
  tab.click("5×")
  wait_for(tab, "In delivery order")
  tab.click("1×")
  expect becomes_true(20s, () => {
    point_at(tab, standing_car(35))
    tab.texts(css("#hint"))[0].contains("stop 30")
  })

  wait(1500ms)
  point_at(tab, standing_car(0))
  tab.pointer_down()
  point_at(tab, standing_car(20) + vec2(0, 2))
  wait(5s)
  look(tab)
  expect is_red(color_of(tab, standing_car(20) + vec2(0, 2.3)))
  expect not is_vivid(color_of(tab, standing_car(20)))
  expect activity(tab) == "The train is in 2 stretches. Joining them takes 1 pass."
  expect tab.texts(css(".steps li")) == ["17", "9", "4", "2", "1"]

  tab.pointer_up()
  look(tab)
  expect is_red(color_of(tab, standing_car(20) + vec2(0, 0.22)))
  expect is_pink(color_of(tab, standing_car(35) + vec2(0, 0.22)))
}

test "a standing train has arcs for its stretches, and letters for its sidings" {
  set_time_limit(3m)
  tab = open_world()
  tab.click("5×")
  wait_for(tab, "9 stretches")
  tab.click("1×")
  wait(7s)
  tab.click("Pause")
  look(tab)

  // The longest arc joins the cars for stops 23 and 24, which are at places 5 and 30.
  summit = standing_car(5).mix(standing_car(30), 0.5) - vec2(0, 2.38)
  expect crosses(tab, summit - vec2(0, 0.15), summit + vec2(0, 0.15), is_blue)
  expect crosses(
    tab,
    standing_car(0) + vec2(-0.2, 0.82),
    standing_car(0) + vec2(0.2, 0.82),
    is_pale,
  )

  rim = standing_car(30) + vec2(0, 0.38)
  expect not is_pale(color_of(tab, rim))
  point_at(tab, standing_car(5))
  look(tab)
  expect tab.texts(css("#hint"))[0].contains("stop 23") and is_pale(color_of(tab, rim))
}

test "the train's dialog says which cars share a stretch" {
  set_time_limit(3m)
  tab = open_world()
  tab.click("5×")
  wait_for(tab, "9 stretches")
  wait(1s)
  tab.press("t")

  // These are the cars that the longest arc joins.
  stretches = tab.texts(css(".stretch"))
  expect stretches.size == 36 and stretches[5] == stretches[30]
}

test "however the train is jumbled, the stretches in its dialog deliver it in turn" {
  set_time_limit(3m)
  tab = open_world()
  tab.click("5×")
  wait_for(tab, "9 stretches")
  wait(1s)
  tab.press("t")
  for _ in 0..10 {
    tab.click("Jumble")
    (stops, stretches) = (numbers_in(tab, ".car"), numbers_in(tab, ".stretch"))
    expect stretches.size == stops.size
    in_turn = List
      .filled_by(stops.size, place => (stretches[place], place))
      .sorted()
      .map(((_, place)) => stops[place])
    expect in_turn == stops.sorted()
    expect activity(tab).starts_with("The train is in {stretches.max() else 0} stretches.")
  }
}

test "night falls on the meadow, but not under a floodlight" {
  set_time_limit(3m)
  tab = open_world()
  (meadow, by_mast) = (vec2(2, -2), vec2(45.6, 2.6))
  look(tab)
  by_day = brightness(color_of(tab, meadow))
  tab.set_frame_rate(4)
  tab.click("5×")
  wait(34s)
  tab.set_frame_rate(10)
  wait(300ms)
  look(tab)
  expect brightness(color_of(tab, meadow)) < by_day * 2 / 3
  expect brightness(color_of(tab, by_mast)) > brightness(color_of(tab, meadow)) * 3 / 2
}

test "the engine steams along behind its train, past the sheep" {
  set_time_limit(3m)
  tab = open_world()
  tab.click("Pause")
  look(tab)
  (coal, cab, steam, bare_track) = (vec2(12.65, 0), vec2(13.3, -0.15), vec2(15.5, 0), vec2(25.5, 0))
  expect brightness(color_of(tab, coal)) < 150 and is_pale(color_of(tab, cab))
  expect brightness(color_of(tab, steam)) > 450 and brightness(color_of(tab, bare_track)) < 400
  expect [F32(1.7), 1.9, 2.1].any(y => crosses(tab, vec2(21, y), vec2(23.5, y), is_pale))
}

// The panels work without a GPU, and time then stands still at the opening scene.
test "the sidings can be changed from their panel" {
  tab = open_tab("/")
  tab.click("Sidings")
  expect tab.is_visible("The open sidings hold 49 cars.") and tab.is_disabled("Siding A is open")
  tab.click("Siding B is open")
  expect tab.is_visible("The open sidings hold 63 cars.")
  expect activity(tab) == "Pass 1 of 3: over the hump."
  tab.type("Length of siding A", "5")
  tab.type("Length of siding D", "2")
  expect tab.is_visible("The open sidings hold 54 cars.") and tab.is_checked("Siding A is open")
  for siding in ["B", "C", "E"] { tab.click("Siding {siding} is open") }
  expect activity(tab) == "Pass 1 cut short. The sidings need room for 20 more cars."
}

test "the train's dialog moves, reverses and jumbles the cars that are in reach" {
  set_time_limit(3m)
  tab = open_tab("/")
  tab.click("Train")
  before = tab.texts(css(".car"))
  expect before.size == 22 and before[..4] == ["28", "15", "26", "6"]
  expect tab.is_visible(
    "This pass will leave the train in 9 stretches. Joining them takes 2 passes."
  )

  tab.focus(css(".cars li:first-child button"))
  for key in ["space", "right", "right", "space"] { tab.press(key) }
  moved = tab.texts(css(".car"))
  expect moved[..4] == ["15", "26", "28", "6"]
  tab.click("Reverse")
  expect tab.texts(css(".car")) == moved.reversed()
  tab.click("Jumble")
  expect tab.texts(css(".car")) != moved.reversed()
    and tab.texts(css(".car")).sorted() == before.sorted()
}

test "a train leaves as a rainbow, and one that's sent for already sorted makes no pass" {
  set_time_limit(3m)
  tab = open_world()
  tab.click("Train")
  tab.type("The next train", "Already in order")
  tab.click("Done")
  tab.click("5×")
  tab.click("Sound")
  expect tab.attribute("Sound", "aria-pressed") == "true"
  wait_for(tab, "leaves after 3 passes")
  tab.click("Pause")
  look(tab)
  expect crosses(tab, standing_car(0) + vec2(0, 0.22), standing_car(2) + vec2(0, 0.22), is_red)
  expect crosses(tab, standing_car(35) + vec2(0, 0.22), standing_car(36) + vec2(0, 0.22), is_pink)
  expect tab.texts(css(".steps li")) == ["1"]
  tab.click("Play")
  wait_for(tab, "Arriving, as The Harbor Flyer leaves without a pass.")
}

test "the page fits a small window, and a phone" {
  set_time_limit(3m)
  tab = open_world()
  expect tab.bounding_box(css(".news")).width > 600
  tab.resize(390, 800)
  wait(200ms)
  controls = tab.bounding_box(css(".controls"))
  expect controls.x + controls.width <= 390 and not tab.overflows_horizontally(css("header"))
  expect not tab.bounding_box(css("#hint")).overlaps(tab.bounding_box("Zoom in"))
}

test "a long last siding can be dragged back in a low window" {
  set_time_limit(3m)
  tab = open_world()
  tab.resize(900, 500)
  wait(200ms)
  drag(tab, knob(7, 0), knob(7, 21))
  drag(tab, knob(7, 21), knob(7, 5))
  tab.click("Sidings")
  expect tab.value("Length of siding H") == "5"
}

// `point_at` fails if something else is in the way. The hint lets a press through, but not a look.
test "in any window, nothing lies over a place where a car or a siding's control can be" {
  set_time_limit(5m)
  tab = open_world()
  tab.click("Pause")
  has_box = each(false, true)
  if has_box { tab.click("Signal box") }
  var places = List.filled_by(8, k => standing_car(k * 5))
  for along in 0..=15 by 3 { places.push(map.Route.siding(0).pose(F32(along)).at) }
  for siding in [0, 6, 7] {
    for length in 0..=22 by 4 { places.push(knob(siding, F32(length))) }
    places.push(lamp(siding, 22))
  }

  for (width, height) in [
    (1280, 720), (1024, 520), (900, 500), (844, 390), (700, 460), (390, 700),
  ] {
    tab.resize(width, height)
    hint = if tab.is_visible(css("#hint")) { some(tab.bounding_box(css("#hint"))) } else { none }
    expect has_box or hint is not none
    top = tab.bounding_box(css(yard)).y
    for place in places {
      point_at(tab, place)
      (x, y) = on_screen(tab, place)
      if hint is some(box) {
        expect not box.overlaps(BoundingBox { x, y: top + y, width: 1, height: 1 })
      }
    }
  }
}

test "the keys pause, reverse the train and open the help" {
  tab = open_tab("/")
  tab.press("p")
  expect tab.is_visible("Play")
  tab.press("5")
  expect tab.is_visible("Pause") and tab.attribute("5×", "aria-pressed") == "true"
  tab.press("r")
  tab.press("t")
  expect tab.texts(css(".car"))[..3] == ["10", "23", "12"]
  tab.click("Done")
  tab.press("?")
  expect tab.has_text(css("dialog"), "Jumble the train")
  expect tab.has_text(css("dialog"), "Take the signal box, or hand it back")
}

test "the keys turn on the sound, play at twice the speed and open the sidings' panel" {
  set_time_limit(3m)
  tab = open_world()
  tab.click("Pause")
  tab.press("m")
  expect tab.attribute("Sound", "aria-pressed") == "true" and tab.is_visible("Play")
  tab.press("2")
  expect tab.attribute("2×", "aria-pressed") == "true" and tab.is_visible("Pause")
  expect not tab.is_visible("The open sidings hold 49 cars.")
  tab.press("s")
  expect tab.is_visible("The open sidings hold 49 cars.")
}

test "no mix of presses upsets the page" {
  set_time_limit(3m)
  tab = open_tab("/")
  tab.run_random_steps(80)
}

test "a car is stencilled with its stop, and lights show its way" {
  set_time_limit(3m)
  tab = open_world()
  tab.click("Pause")
  look(tab)

  // The car for stop 11 is rolling along siding D, and nothing is in siding B.
  expect crosses(
    tab,
    vec2(22, 8.15),
    vec2(22.6, 8.15),
    color => is_vivid(color) and is_green(color),
  )
  expect not crosses(tab, vec2(22, 5.55), vec2(22.6, 5.55), is_vivid)

  // Close up, the 24 on the car at the end of siding F is dark, and the roof above it isn't.
  tab.resize(1920, 1200)
  look(tab)
  car = map.siding_place(5, 8.5)
  expect crosses(tab, car + vec2(0.1, -0.1), car + vec2(0.1, 0.2), is_ink)
  expect not crosses(tab, car + vec2(-0.2, -0.23), car + vec2(0.2, -0.23), is_ink)
}

test "threads cross between a train's stripes, and a number is stitched under each" {
  set_time_limit(3m)
  tab = open_world()
  look(tab)
  rows = List.filled_by(18, row => 5.0 + F64(row) * 2)
  expect rows.count(down => brightness(thread_color(tab, 96, down)) > 250) >= 6
  expect rows.count(down => brightness(thread_color(tab, 50, down)) > 250) == 0
  expect [62.6, 63.0, 63.4].any(back => brightness(thread_color(tab, back, 43.8)) > 350)
}

test "a siding that's closed and shortened during a pass shows amber until its cars have left" {
  set_time_limit(3m)
  tab = open_world()
  press_on(tab, lamp(5, 9))
  drag(tab, knob(5, 9), knob(5, 1))

  // It has been sent three cars.
  wait(300ms)
  point_at(tab, knob(5, 3))
  expect tab.is_visible("Siding F will be cut back to hold 1 car, once this pass is done with it.")
  look(tab)
  expect is_amber(color_of(tab, lamp(5, 3) + vec2(0.28, 0))) and has_buffer_stop(tab, 5, 3)
  expect is_amber(color_of(tab, map.siding_place(5, 1) + vec2(0, 0.47)))

  tab.click("5×")
  wait_for(tab, "collecting siding D")
  look(tab)
  expect is_red(color_of(tab, lamp(5, 1) + vec2(0.28, 0))) and has_buffer_stop(tab, 5, 1)
  expect is_red(color_of(tab, map.siding_place(5, 0)))
}

test "a finger drags a knob, and two fingers zoom" {
  set_time_limit(3m)
  tab = open_world(has_touch_screen: true)
  ((x, y), (shorter, _)) = (on_screen(tab, knob(1, 14)), on_screen(tab, knob(1, 4)))
  tab.finger_down(css(yard), x, y)
  tab.finger_move(css(yard), shorter, y)
  tab.finger_up()
  tab.click("Sidings")
  expect tab.value("Length of siding B") == "4" and tab.is_disabled("Zoom out")
  tab.press("escape")

  tab.finger_down(css(yard), 400, 30)
  tab.finger_down(css(yard), 450, 30, finger: 2)
  tab.finger_move(css(yard), 550, 30, finger: 2)
  expect tab.is_enabled("Zoom out")
}

test "the yard comes back as it was after the GPU is lost" {
  set_time_limit(3m)
  tab = open_world()
  press_on(tab, knob(7, 0))
  tab.lose_gpu(missing_for: 1s)
  wait(6s)
  look(tab)
  expect has_buffer_stop(tab, 7, 12) and is_red(thread_color(tab, 63, 4.5))
}

// In the opening scene, C has been sent three cars, and the next are 28, 15 and 26.
test "the levers show their room and last car, and are worked by a press or a key" {
  tab = open_tab("/")
  tab.press("c")
  expect tab.count(css(".lever")) == 0 and tab.attribute("Signal box", "aria-pressed") == "false"
  tab.press("x")
  expect tab.attribute("Signal box", "aria-pressed") == "true"
  expect tab.texts(css(".lever small"))
    == ["absent", "closed", "8 free", "11 free", "10 free", "6 free", "absent", "absent"]
  expect numbers_in(tab, ".lever .car") == [8, 21, 14, 16]
  expect numbers_in(tab, ".queue .car").size == 22 and prompt(tab) == "Choose a siding for car 28."

  tab.click("Lever C, 8 free, after car 8")
  tab.press("f")
  tab.press("c")
  expect lever_label(tab, "C") == "Lever C, 6 free, after car 26"
  tab.press("backspace")
  expect lever_label(tab, "C") == "Lever C, 7 free, after car 28"
  expect lever_label(tab, "F") == "Lever F, 5 free, after car 15"
  tab.click("Take back")
  expect numbers_in(tab, ".queue .car")[..3] == [15, 26, 6]
  tab.click("Signal box")
  expect tab.count(css(".lever")) == 0 and activity(tab) == "Pass 1 of 3: over the hump."
}

test "a lever that's refused says why, and a hint lights one lever for one choice" {
  tab = open_tab("/")
  tab.click("Signal box")
  expect tab.count(css(".lit")) == 0
  tab.click("Hint")
  expect tab.texts(css(".lit strong")) == ["D"]
    and prompt(tab) == "The planner would send car 28 to D."
  for _ in 0..6 { tab.press("f") }
  expect tab.count(css(".lit")) == 0
  for (key, reason) in [("f", "F is full."), ("b", "B is closed."), ("a", "A is absent.")] {
    tab.press(key)
    expect prompt(tab) == "Siding {reason}" and tab.count(css(".queue .car")) == 16
  }

  for _ in 0..16 {
    tab.press("n")
    tab.click(css(".lit"))
  }

  expect prompt(tab) == "Every car has a siding."
}

test "a lever's key that's held down makes one choice, but Backspace goes on taking them back" {
  set_time_limit(3m)
  tab = open_world()
  tab.click("Pause")
  tab.press("x")
  tab.key_down("d")
  for _ in 0..3 { tab.key_repeat("d") }
  tab.key_up("d")
  expect lever_label(tab, "D") == "Lever D, 10 free, after car 28"
  expect prompt(tab) == "Choose a siding for car 15."

  for key in ["c", "f"] { tab.press(key) }
  expect prompt(tab) == "Choose a siding for car 6."
  tab.key_down("backspace")
  tab.key_repeat("backspace")
  tab.key_up("backspace")
  expect prompt(tab) == "Choose a siding for car 15."
}

test "while the sidings are collected, no car can be chosen for or moved" {
  set_time_limit(3m)
  tab = open_world()
  wait_for(tab, "collecting siding F")
  tab.click("Pause")
  for key in ["x", "c"] { tab.press(key) }
  expect prompt(tab) == "No choices until the engine has collected the cars."
  expect tab.count(css(".queue .car")) == 0
  tab.press("t")
  expect tab.is_visible("Every car is over the hump, and out of reach until it's pulled back.")
  expect tab.is_disabled("Jumble") and tab.is_disabled("Reverse") and tab.is_enabled("Start over")
}

test "there's no par while the sidings can't sort the train, though its pass goes on" {
  set_time_limit(3m)
  tab = open_world()
  tab.click("Pause")
  tab.press("x")
  press_on(tab, lamp(3, 16))
  expect tab.is_visible("Pass 1, no par")
  expect activity(tab) == "The sidings need room for 3 more cars."
  expect prompt(tab) == "Choose a siding for car 28."
  press_on(tab, lamp(3, 16))
  expect tab.is_visible("Pass 1, par 3")
}

test "a train that's sent for already in order takes no choices, and is only sent once" {
  set_time_limit(3m)
  tab = open_world()
  tab.click("Train")
  tab.type("The next train", "Already in order")
  expect tab.texts(css("option:checked")) == ["Already in order"]
  tab.click("Done")
  tab.click("5×")
  wait_for(tab, "Pass 3 of 3")
  tab.click("Train")
  expect tab.is_visible("This pass will leave the train in delivery order.")
  tab.click("Done")

  wait_for(tab, "Arriving")
  tab.click("Pause")
  for key in ["x", "c"] { tab.press(key) }
  expect prompt(tab) == "This train is in order, and takes no choices."
  expect tab.is_visible("No pass needed")
  tab.click("Train")
  expect tab.texts(css("option:checked")) == ["Whatever the timetable brings"]
}

test "in any window, the levers can be read and pressed, and hide none of the yard" {
  set_time_limit(3m)
  tab = open_world(has_touch_screen: each(false, true))
  tab.click("Pause")
  tab.click("Signal box")
  for (width, height) in [(1280, 720), (900, 500), (844, 390), (390, 800), (360, 640)] {
    tab.resize(width, height)
    (scene, box) = (tab.bounding_box(css(yard)), tab.bounding_box(css(".signal-box")))
    expect not box.overlaps(scene) and box.y + box.height < F64(height) and scene.height > 130
    for part in ["header", ".signal-box", "#prompt", "#lever-A", "#lever-D", "#lever-H"] {
      expect not tab.overflows_horizontally(css(part))
    }

    lever = tab.bounding_box(css("#lever-H"))
    expect lever.width >= 40 and lever.height >= 40
    expect tab.bounding_box(css(".queue ol")).width > 200
  }
}

test "on a phone, a finger follows every hint, and The Old Rattler leaves at par" {
  set_time_limit(10m)
  tab = open_world(has_touch_screen: true)
  tab.resize(390, 800)
  expect tab.count(css(".scores")) == 0
  tab.tap("Signal box")
  wait(2s)
  expect activity(tab) == "Pass 1 of 3: waiting at the crest." and tab.is_visible("Pass 1, par 3")
  tab.tap("5×")
  for cars in [tab.count(css(".queue .car")), 36, 36] {
    expect becomes_true(1m, () => tab.count(css(".queue .car")) == cars)
    for _ in 0..cars {
      tab.tap("Hint")
      tab.tap(css(".lit"))
    }
  }

  wait_for(tab, "Arriving, as The Old Rattler leaves after 3 passes.")
  wait(5s)
  expect tab.is_visible("Last train: 3 passes, at its par of 3")
    and tab.is_visible("0 under, 1 at, 0 over par")
  expect tab.texts(css("#standing"))[0].starts_with("No pass yet, par")
  expect tab.count(css(".queue .car")) == 36 and tab.is_disabled("Zoom out")
  expect not tab.overflows_horizontally(css("header"))
}

test "after many useless passes, a phone's header still shows all that's to come" {
  set_time_limit(5m)
  tab = open_world()
  tab.resize(390, 800)
  tab.set_frame_rate(4)
  tab.click("5×")
  wait_for(tab, "The train is in 4 stretches")
  tab.press("x")
  for _ in 0..4 {
    for (key, count) in [("c", 11), ("d", 16), ("e", 9)] {
      for _ in 0..count { tab.press(key) }
    }

    expect becomes_true(1m, () => tab.count(css(".queue .car")) == 36)
  }

  expect tab.is_visible("After pass 6, par 3")
  expect tab.texts(css(".steps li")) == ["…", "4", "4", "4", "1"]
  for part in ["header", ".steps ol", ".scores", "#activity"] {
    expect not tab.overflows_horizontally(css(part))
  }
}

test "a key starts the train over in mid-pass, whoever has the switches, and the help explains it" {
  tab = open_tab("/")
  has_box = each(false, true)
  if has_box {
    for key in ["x", "c", "f", "n"] { tab.press(key) }
    expect tab.count(css(".lit")) == 1 and tab.is_visible("Pass 1, par 3")
  }

  if each(false, true) { tab.press("t") }
  tab.press("o")
  expect tab.is_visible("The Old Rattler, 36 cars")
  expect activity(tab) == "The train is in 17 stretches. Joining them takes 3 passes."
  expect tab.count(css(".lit")) == 0 and tab.is_visible("No pass yet, par 3") == has_box
  expect tab.count(css(".queue .car")) == if has_box { 36 } else { 0 }
  tab.press("escape")
  tab.press("?")
  expect tab.has_text(css("dialog"), "Start the train over")
  expect tab.has_text(css("dialog"), "The try that you gave up isn't tallied")
}

test "starting over undoes moves by hand, and doing it again leaves even a hint as it was" {
  tab = open_tab("/")
  tab.click("Train")
  not_humped = numbers_in(tab, ".cars .car")
  tab.click("Jumble")

  // A letter that's typed to find an option isn't a command.
  tab.press_in("The next train", "o")
  expect tab.count(css(".cars .car")) == 22
  tab.click("Start over")
  arrived = numbers_in(tab, ".cars .car")
  expect arrived.size == 36 and arrived[14..] == not_humped
  tab.click("Reverse")
  tab.click("Start over")
  expect numbers_in(tab, ".cars .car") == arrived
  tab.click("Done")

  for key in ["x", "n", "o"] { tab.press(key) }
  expect tab.count(css(".lit")) == 1 and tab.texts(css(".steps li")) == ["17", "9", "4", "1"]
}

test "a train that's started over while paused is seen to leave its sidings, and weaves a stripe" {
  set_time_limit(3m)
  tab = open_world()
  tab.click("Pause")
  in_siding = map.siding_place(5, 8.5) + vec2(0, 0.22)
  on_lead = standing_car(35) + vec2(0, 0.22)
  look(tab)
  expect is_vivid(color_of(tab, in_siding)) and not is_vivid(thread_color(tab, 19, 39.5))
  expect not is_vivid(color_of(tab, on_lead))
  tab.press("o")
  wait(3s)
  look(tab)
  expect not is_vivid(color_of(tab, in_siding)) and is_vivid(thread_color(tab, 19, 39.5))
  expect is_vivid(color_of(tab, on_lead))
}

test "on a phone, a finger starts The Old Rattler over, and it leaves after 3 passes" {
  set_time_limit(10m)
  tab = open_world(has_touch_screen: true)
  tab.resize(390, 800)
  tab.set_frame_rate(4)
  tab.tap("5×")
  wait_for(tab, "The train is in 9 stretches")
  tab.tap("1×")
  wait(7s)
  expect activity(tab).starts_with("The train is in 9") and tab.count(css(".steps .done")) == 2
  tab.tap("Train")
  expect not tab.overflows_horizontally(css("dialog"))
  tab.tap("Start over")
  tab.tap("Done")
  expect tab.texts(css(".steps li")) == ["17", "9", "4", "1"]
    and tab.texts(css(".steps .done")) == ["17"]
  expect activity(tab) == "The train is in 17 stretches. Joining them takes 3 passes."
  tab.tap("5×")
  wait_for(tab, "Pass 1 of 3: over the hump.")
  wait_for(tab, "Arriving, as The Old Rattler leaves after 3 passes.")
}
