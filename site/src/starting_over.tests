// Starting a train over from the page.
import shading { vec2 }
import test_tabs { css, open_tab, wait }
import ./motion/map
import ./viewer {
  activity, color_of, is_vivid, look, numbers_in, open_world, standing_car, thread_color, wait_for,
}

with test_tabs

test "a key starts the train over in mid-pass, whoever has the switches, and the help explains it" {
  tab = open_tab("/")
  has_box = each(false, true)
  if has_box {
    for key in ["x", "c", "f", "n"] { tab.press(key) }
    expect tab.count(css(".lit")) == 1 and tab.is_visible("Pass 1, par 3")
  }

  if each(false, true) { tab.press("t") }
  tab.press("o")
  expect tab.is_visible("The Old Rattler, 36 cars")
  expect activity(tab) == "The train is in 17 stretches. Joining them takes 3 passes."
  expect tab.count(css(".lit")) == 0 and tab.is_visible("No pass yet, par 3") == has_box
  expect tab.count(css(".queue .car")) == if has_box { 36 } else { 0 }
  tab.press("escape")
  tab.press("?")
  expect tab.has_text(css("dialog"), "Start the train over")
  expect tab.has_text(css("dialog"), "The try that you gave up isn't tallied")
}

test "starting over undoes moves by hand, and doing it again leaves even a hint as it was" {
  tab = open_tab("/")
  tab.click("Train")
  not_humped = numbers_in(tab, ".cars .car")
  tab.click("Jumble")

  // A letter that's typed to find an option isn't a command.
  tab.press_in("The next train", "o")
  expect tab.count(css(".cars .car")) == 22
  tab.click("Start over")
  arrived = numbers_in(tab, ".cars .car")
  expect arrived.size == 36 and arrived[14..] == not_humped
  tab.click("Reverse")
  tab.click("Start over")
  expect numbers_in(tab, ".cars .car") == arrived
  tab.click("Done")

  for key in ["x", "n", "o"] { tab.press(key) }
  expect tab.count(css(".lit")) == 1 and tab.texts(css(".steps li")) == ["17", "9", "4", "1"]
}

test "a train that's started over while paused is seen to leave its sidings, and weaves a stripe" {
  set_time_limit(3m)
  tab = open_world()
  tab.click("Pause")
  in_siding = map.siding_place(5, 8.5) + vec2(0, 0.22)
  on_lead = standing_car(35) + vec2(0, 0.22)
  look(tab)
  expect is_vivid(color_of(tab, in_siding)) and not is_vivid(thread_color(tab, 19, 39.5))
  expect not is_vivid(color_of(tab, on_lead))
  tab.press("o")
  wait(3s)
  look(tab)
  expect not is_vivid(color_of(tab, in_siding)) and is_vivid(thread_color(tab, 19, 39.5))
  expect is_vivid(color_of(tab, on_lead))
}

test "on a phone, a finger starts The Old Rattler over, and it leaves after 3 passes" {
  set_time_limit(10m)
  tab = open_world(has_touch_screen: true)
  tab.resize(390, 800)
  tab.set_frame_rate(4)
  tab.tap("5×")
  wait_for(tab, "The train is in 9 stretches")
  tab.tap("1×")
  wait(7s)
  expect activity(tab).starts_with("The train is in 9") and tab.count(css(".steps .done")) == 2
  tab.tap("Train")
  expect not tab.overflows_horizontally(css("dialog"))
  tab.tap("Start over")
  tab.tap("Done")
  expect tab.texts(css(".steps li")) == ["17", "9", "4", "1"]
    and tab.texts(css(".steps .done")) == ["17"]
  expect activity(tab) == "The train is in 17 stretches. Joining them takes 3 passes."
  tab.tap("5×")
  wait_for(tab, "Pass 1 of 3: over the hump.")
  wait_for(tab, "Arriving, as The Old Rattler leaves after 3 passes.")
}
