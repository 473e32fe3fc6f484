// Shuffling the cars, in the yard and in the Train dialog, and choosing the next train.
import shading { vec2 }
import test_tabs { becomes_true, css, open_tab, wait }
import ./viewer {
  activity, color_of, crosses, is_pink, is_red, is_vivid, look, numbers_in, open_world, point_at,
  standing_car, wait_for,
}

with test_tabs

// ## In the yard

test "a car is picked up, and put down elsewhere in the train" {
  set_time_limit(3m)
  tab = open_world()
  tab.click("5×")
  wait_for(tab, "In delivery order")
  tab.click("1×")
  expect becomes_true(20s, () => {
    point_at(tab, standing_car(35))
    tab.texts(css("#caption"))[0].contains("stop 30")
  })

  wait(1500ms)
  point_at(tab, standing_car(0))
  tab.pointer_down()
  point_at(tab, standing_car(20) + vec2(0, 2))
  wait(5s)
  look(tab)
  expect is_red(color_of(tab, standing_car(20) + vec2(0, 2.3)))
  expect not is_vivid(color_of(tab, standing_car(20)))
  expect activity(tab) == "The train is in 2 stretches. Joining them takes 1 pass."
  expect tab.texts(css(".steps li")) == ["17", "9", "4", "2", "1"]

  tab.pointer_up()
  look(tab)
  expect is_red(color_of(tab, standing_car(20) + vec2(0, 0.22)))
  expect is_pink(color_of(tab, standing_car(35) + vec2(0, 0.22)))
}

// ## In the dialog

test "the train's dialog moves, reverses and jumbles the cars that are in reach" {
  set_time_limit(3m)
  tab = open_tab("/")
  tab.click("Train")
  before = tab.texts(css(".car"))
  expect before.size == 22 and before[..4] == ["28", "15", "26", "6"]
  expect tab.is_visible(
    "This pass will leave the train in 9 stretches. Joining them takes 2 passes."
  )

  tab.focus(css(".cars li:first-child button"))
  for key in ["space", "right", "right", "space"] { tab.press(key) }
  moved = tab.texts(css(".car"))
  expect moved[..4] == ["15", "26", "28", "6"]
  tab.click("Reverse")
  expect tab.texts(css(".car")) == moved.reversed()
  tab.click("Jumble")
  expect tab.texts(css(".car")) != moved.reversed()
    and tab.texts(css(".car")).sorted() == before.sorted()
}

test "the train's dialog says which cars share a stretch" {
  set_time_limit(3m)
  tab = open_world()
  tab.click("5×")
  wait_for(tab, "9 stretches")
  wait(1s)
  tab.press("t")

  // These are the cars that the longest arc joins.
  stretches = tab.texts(css(".stretch"))
  expect stretches.size == 36 and stretches[5] == stretches[30]
}

test "however the train is jumbled, the stretches in its dialog deliver it in turn" {
  set_time_limit(3m)
  tab = open_world()
  tab.click("5×")
  wait_for(tab, "9 stretches")
  wait(1s)
  tab.press("t")
  for _ in 0..10 {
    tab.click("Jumble")
    (stops, stretches) = (numbers_in(tab, ".car"), numbers_in(tab, ".stretch"))
    expect stretches.size == stops.size
    in_turn = List
      .filled_by(stops.size, place => (stretches[place], place))
      .sorted()
      .map(((_, place)) => stops[place])
    expect in_turn == stops.sorted()
    expect activity(tab).starts_with("The train is in {stretches.max() else 0} stretches.")
  }
}

// ## The next train

test "a train leaves as a rainbow, and one that's sent for already sorted makes no pass" {
  set_time_limit(3m)
  tab = open_world()
  tab.click("Train")
  tab.type("The next train", "Already in order")
  tab.click("Done")
  tab.click("5×")
  tab.click("Sound")
  expect tab.attribute("Sound", "aria-pressed") == "true"
  wait_for(tab, "leaves after 3 passes")
  tab.click("Pause")
  look(tab)
  expect crosses(tab, standing_car(0) + vec2(0, 0.22), standing_car(2) + vec2(0, 0.22), is_red)
  expect crosses(tab, standing_car(35) + vec2(0, 0.22), standing_car(36) + vec2(0, 0.22), is_pink)
  expect tab.texts(css(".steps li")) == ["1"]
  tab.click("Play")
  wait_for(tab, "Arriving, as The Harbor Flyer leaves without a pass.")
}
