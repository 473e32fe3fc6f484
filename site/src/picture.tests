// What the GPU draws, read back from the canvases.
import shading { vec2 }
import test_tabs { css, wait }
import ./motion/map
import ./viewer {
  brightness, color_of, crosses, is_blue, is_green, is_ink, is_pale, is_pink, is_red, is_vivid,
  is_water, look, open_sidings, open_world, point_at, standing_car, thread_color, wait_for,
}

with test_tabs

// ## The country

test "the main line crosses a meadow, with the hump, its buildings and a stream below" {
  set_time_limit(3m)
  tab = open_world()
  look(tab)
  expect is_green(color_of(tab, vec2(2, -1))) and not is_green(color_of(tab, vec2(2, 0)))
  expect is_water(color_of(tab, vec2(3, 13.6)))

  (sunny_side, shady_side) = (map.crest_place - vec2(1, 1.8), map.crest_place + vec2(1, 1.8))
  expect brightness(color_of(tab, sunny_side)) > brightness(color_of(tab, shady_side)) * 5 / 4
  (cottage, tower) = (color_of(tab, vec2(8, 13.5)), color_of(tab, vec2(10.2, 5.1)))
  expect cottage.r > cottage.g + 25 and tower.b > tower.r + 10
}

test "night falls on the meadow, but not under a floodlight" {
  set_time_limit(3m)
  tab = open_world()
  (meadow, by_mast) = (vec2(2, -2), vec2(45.6, 2.6))
  look(tab)
  by_day = brightness(color_of(tab, meadow))
  tab.set_frame_rate(4)
  tab.click("5×")
  wait(34s)
  tab.set_frame_rate(10)
  wait(300ms)
  look(tab)
  expect brightness(color_of(tab, meadow)) < by_day * 2 / 3
  expect brightness(color_of(tab, by_mast)) > brightness(color_of(tab, meadow)) * 3 / 2
}

// ## The trains

test "cars stand against the buffer stop of an open siding, and none is in the closed one" {
  set_time_limit(3m)
  tab = open_world()
  wait(8s)
  look(tab)
  for (siding, length) in open_sidings {
    expect is_vivid(color_of(tab, map.siding_place(siding, length - 0.5) + vec2(0, 0.22)))
  }

  expect not is_vivid(color_of(tab, map.siding_place(1, 13.5) + vec2(0, 0.22)))
}

test "a car is stencilled with its stop, and lights show its way" {
  set_time_limit(3m)
  tab = open_world()
  tab.click("Pause")
  look(tab)

  // The car for stop 11 is rolling along siding D, and nothing is in siding B.
  expect crosses(
    tab,
    vec2(22, 8.15),
    vec2(22.6, 8.15),
    color => is_vivid(color) and is_green(color),
  )
  expect not crosses(tab, vec2(22, 5.55), vec2(22.6, 5.55), is_vivid)

  // Close up, the 24 on the car at the end of siding F is dark, and the roof above it isn't.
  tab.resize(1920, 1200)
  look(tab)
  car = map.siding_place(5, 8.5)
  expect crosses(tab, car + vec2(0.1, -0.1), car + vec2(0.1, 0.2), is_ink)
  expect not crosses(tab, car + vec2(-0.2, -0.23), car + vec2(0.2, -0.23), is_ink)
}

test "the engine steams along behind its train, past the sheep" {
  set_time_limit(3m)
  tab = open_world()
  tab.click("Pause")
  look(tab)
  (coal, cab, steam, bare_track) = (vec2(12.65, 0), vec2(13.3, -0.15), vec2(15.5, 0), vec2(25.5, 0))
  expect brightness(color_of(tab, coal)) < 150 and is_pale(color_of(tab, cab))
  expect brightness(color_of(tab, steam)) > 450 and brightness(color_of(tab, bare_track)) < 400
  expect [F32(1.7), 1.9, 2.1].any(y => crosses(tab, vec2(21, y), vec2(23.5, y), is_pale))
}

test "a standing train has arcs for its stretches, and letters for its sidings" {
  set_time_limit(3m)
  tab = open_world()
  tab.click("5×")
  wait_for(tab, "9 stretches")
  tab.click("1×")
  wait(7s)
  tab.click("Pause")
  look(tab)

  // The longest arc joins the cars for stops 23 and 24, which are at places 5 and 30.
  summit = standing_car(5).mix(standing_car(30), 0.5) - vec2(0, 2.38)
  expect crosses(tab, summit - vec2(0, 0.15), summit + vec2(0, 0.15), is_blue)
  expect crosses(
    tab,
    standing_car(0) + vec2(-0.2, 0.82),
    standing_car(0) + vec2(0.2, 0.82),
    is_pale,
  )

  rim = standing_car(30) + vec2(0, 0.38)
  expect not is_pale(color_of(tab, rim))
  point_at(tab, standing_car(5))
  look(tab)
  expect tab.texts(css("#caption"))[0].contains("stop 23") and is_pale(color_of(tab, rim))
}

// ## The tapestry

test "a pass weaves a stripe, and the train before it left a rainbow" {
  set_time_limit(3m)
  tab = open_world()
  look(tab)
  expect is_red(thread_color(tab, 63, 4.5)) and is_pink(thread_color(tab, 63, 39.5))
  expect not is_vivid(thread_color(tab, 19, 39.5)) and not is_vivid(thread_color(tab, 19, 4.5))
  wait(15s)
  look(tab)
  expect is_vivid(thread_color(tab, 19, 39.5)) and not is_vivid(thread_color(tab, 19, 4.5))
}

test "threads cross between a train's stripes, and a number is stitched under each" {
  set_time_limit(3m)
  tab = open_world()
  look(tab)
  rows = List.filled_by(18, row => 5.0 + F64(row) * 2)
  expect rows.count(down => brightness(thread_color(tab, 96, down)) > 250) >= 6
  expect rows.count(down => brightness(thread_color(tab, 50, down)) > 250) == 0
  expect [62.6, 63.0, 63.4].any(back => brightness(thread_color(tab, back, 43.8)) > 350)
}
