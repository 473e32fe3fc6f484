// Working the signal box from the page. Its layout is tested in screens.tests.
import test_tabs { becomes_true, css, open_tab, wait }
import ./viewer { activity, lamp, lever_label, numbers_in, open_world, press_on, prompt, wait_for }

with test_tabs

// ## The levers

// In the opening scene, C has been sent three cars, and the next are 28, 15 and 26.
test "the levers show their room and last car, and are worked by a press or a key" {
  tab = open_tab("/")
  tab.press("c")
  expect tab.count(css(".lever")) == 0 and tab.attribute("Signal box", "aria-pressed") == "false"
  tab.press("x")
  expect tab.attribute("Signal box", "aria-pressed") == "true"
  expect tab.texts(css(".lever small"))
    == ["absent", "closed", "8 free", "11 free", "10 free", "6 free", "absent", "absent"]
  expect numbers_in(tab, ".lever .car") == [8, 21, 14, 16]
  expect numbers_in(tab, ".queue .car").size == 22 and prompt(tab) == "Choose a siding for car 28."

  tab.click("Lever C, 8 free, after car 8")
  tab.press("f")
  tab.press("c")
  expect lever_label(tab, "C") == "Lever C, 6 free, after car 26"
  tab.press("backspace")
  expect lever_label(tab, "C") == "Lever C, 7 free, after car 28"
  expect lever_label(tab, "F") == "Lever F, 5 free, after car 15"
  tab.click("Take back")
  expect numbers_in(tab, ".queue .car")[..3] == [15, 26, 6]
  tab.click("Signal box")
  expect tab.count(css(".lever")) == 0 and activity(tab) == "Pass 1 of 3: over the hump."
}

test "a lever that's refused says why, and a hint lights one lever for one choice" {
  tab = open_tab("/")
  tab.click("Signal box")
  expect tab.count(css(".lit")) == 0
  tab.click("Hint")
  expect tab.texts(css(".lit strong")) == ["D"]
    and prompt(tab) == "The planner would send car 28 to D."
  for _ in 0..6 { tab.press("f") }
  expect tab.count(css(".lit")) == 0
  for (key, reason) in [("f", "F is full."), ("b", "B is closed."), ("a", "A is absent.")] {
    tab.press(key)
    expect prompt(tab) == "Siding {reason}" and tab.count(css(".queue .car")) == 16
  }

  for _ in 0..16 {
    tab.press("n")
    tab.click(css(".lit"))
  }

  expect prompt(tab) == "Every car has a siding."
}

test "a lever's key that's held down makes one choice, but Backspace goes on taking them back" {
  set_time_limit(3m)
  tab = open_world()
  tab.click("Pause")
  tab.press("x")
  tab.key_down("d")
  for _ in 0..3 { tab.key_repeat("d") }
  tab.key_up("d")
  expect lever_label(tab, "D") == "Lever D, 10 free, after car 28"
  expect prompt(tab) == "Choose a siding for car 15."

  for key in ["c", "f"] { tab.press(key) }
  expect prompt(tab) == "Choose a siding for car 6."
  tab.key_down("backspace")
  tab.key_repeat("backspace")
  tab.key_up("backspace")
  expect prompt(tab) == "Choose a siding for car 15."
}

// ## When no choice is taken

test "while the sidings are collected, no car can be chosen for or moved" {
  set_time_limit(3m)
  tab = open_world()
  wait_for(tab, "collecting siding F")
  tab.click("Pause")
  for key in ["x", "c"] { tab.press(key) }
  expect prompt(tab) == "No choices until the engine has collected the cars."
  expect tab.count(css(".queue .car")) == 0
  tab.press("t")
  expect tab.is_visible("Every car is over the hump, and out of reach until it's pulled back.")
  expect tab.is_disabled("Jumble") and tab.is_disabled("Reverse") and tab.is_enabled("Start over")
}

test "a train that's sent for already in order takes no choices, and is only sent once" {
  set_time_limit(3m)
  tab = open_world()
  tab.click("Train")
  tab.type("The next train", "Already in order")
  expect tab.texts(css("option:checked")) == ["Already in order"]
  tab.click("Done")
  tab.click("5×")
  wait_for(tab, "Pass 3 of 3")
  tab.click("Train")
  expect tab.is_visible("This pass will leave the train in delivery order.")
  tab.click("Done")

  wait_for(tab, "Arriving")
  tab.click("Pause")
  for key in ["x", "c"] { tab.press(key) }
  expect prompt(tab) == "This train is in order, and takes no choices."
  expect tab.is_visible("No pass needed")
  tab.click("Train")
  expect tab.texts(css("option:checked")) == ["Whatever the timetable brings"]
}

// ## Par

test "there's no par while the sidings can't sort the train, though its pass goes on" {
  set_time_limit(3m)
  tab = open_world()
  tab.click("Pause")
  tab.press("x")
  press_on(tab, lamp(3, 16))
  expect tab.is_visible("Pass 1, no par")
  expect activity(tab) == "The sidings need room for 3 more cars."
  expect prompt(tab) == "Choose a siding for car 28."
  press_on(tab, lamp(3, 16))
  expect tab.is_visible("Pass 1, par 3")
}

test "on a phone, a finger follows every hint, and The Old Rattler leaves at par" {
  set_time_limit(10m)
  tab = open_world(has_touch_screen: true)
  tab.resize(390, 800)
  expect tab.count(css(".scores")) == 0
  tab.tap("Signal box")
  wait(2s)
  expect activity(tab) == "Pass 1 of 3: waiting at the crest." and tab.is_visible("Pass 1, par 3")
  tab.tap("5×")
  for cars in [tab.count(css(".queue .car")), 36, 36] {
    expect becomes_true(1m, () => tab.count(css(".queue .car")) == cars)
    for _ in 0..cars {
      tab.tap("Hint")
      tab.tap(css(".lit"))
    }
  }

  wait_for(tab, "Arriving, as The Old Rattler leaves after 3 passes.")
  wait(5s)
  expect tab.is_visible("Last train: 3 passes, at its par of 3")
    and tab.is_visible("0 under, 1 at, 0 over par")
  expect tab.texts(css("#standing"))[0].starts_with("No pass yet, par")
  expect tab.count(css(".queue .car")) == 36 and tab.is_disabled("Zoom out")
  expect not tab.overflows_horizontally(css("header"))
}
