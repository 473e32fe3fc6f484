// The page's layout, with the signal box and without, on screens down to the smallest phones.
import test_tabs { BoundingBox, BrowserTab, becomes_true, css, wait }
import ./motion/map
import ./viewer {
  activity, drag, is_red, knob, lamp, look, on_screen, open_world, point_at, prompt, standing_car,
  thread_color, wait_for, yard,
}

with test_tabs

// A browser rounds each edge to a sixty-fourth of a pixel.
fn holds(outer: BoundingBox, inner: BoundingBox) -> Bool {
  slack = 1.0 / 64
  outer.x - slack <= inner.x
    and outer.y - slack <= inner.y
    and inner.x + inner.width <= outer.x + outer.width + slack
    and inner.y + inner.height <= outer.y + outer.height + slack
}

// ## The header and the yard

test "the page fits a small window, and a phone" {
  set_time_limit(3m)
  tab = open_world()
  expect tab.bounding_box(css(".news")).width > 600
  tab.resize(390, 800)
  wait(200ms)
  controls = tab.bounding_box(css(".controls"))
  expect controls.x + controls.width <= 390 and not tab.overflows_horizontally(css("header"))
  expect not tab.bounding_box(css("#caption")).overlaps(tab.bounding_box("Zoom in"))
}

test "after many useless passes, a phone's header still shows all that's to come" {
  set_time_limit(5m)
  tab = open_world()
  tab.resize(390, 800)
  tab.set_frame_rate(4)
  tab.click("5×")
  wait_for(tab, "The train is in 4 stretches")
  tab.press("x")
  for _ in 0..4 {
    for (key, count) in [("c", 11), ("d", 16), ("e", 9)] {
      for _ in 0..count { tab.press(key) }
    }

    expect becomes_true(1m, () => tab.count(css(".queue .car")) == 36)
  }

  expect tab.is_visible("After pass 6, par 3")
  expect tab.texts(css(".steps li")) == ["…", "4", "4", "4", "1"]
  for part in ["header", ".steps ol", ".scores", "#activity"] {
    expect not tab.overflows_horizontally(css(part))
  }
}

test "a long last siding can be dragged back in a low window" {
  set_time_limit(3m)
  tab = open_world()
  tab.resize(900, 500)
  wait(200ms)
  drag(tab, knob(7, 0), knob(7, 21))
  drag(tab, knob(7, 21), knob(7, 5))
  tab.click("Sidings")
  expect tab.value("Length of siding H") == "5"
}

// `point_at` fails if something else is in the way. The caption lets a press through, but not a
// look.
test "in any window, nothing lies over a place where a car or a siding's control can be" {
  set_time_limit(5m)
  tab = open_world()
  tab.click("Pause")
  has_box = each(false, true)
  if has_box { tab.click("Signal box") }
  var places = List.filled_by(8, k => standing_car(k * 5))
  for along in 0..=15 by 3 { places.push(map.Route.siding(0).pose(F32(along)).at) }
  for siding in [0, 6, 7] {
    for length in 0..=22 by 4 { places.push(knob(siding, F32(length))) }
    places.push(lamp(siding, 22))
  }

  for (width, height) in [
    (1280, 720), (1024, 520), (900, 500), (844, 390), (700, 460), (390, 700),
  ] {
    tab.resize(width, height)
    caption = if tab.is_visible(css("#caption")) {
      some(tab.bounding_box(css("#caption")))
    } else {
      none
    }

    expect has_box or caption is not none
    top = tab.bounding_box(css(yard)).y
    for place in places {
      point_at(tab, place)
      (x, y) = on_screen(tab, place)
      if caption is some(box) {
        expect not box.overlaps(BoundingBox { x, y: top + y, width: 1, height: 1 })
      }
    }
  }
}

// ## The signal box on some usual screens

// This asks more at its five sizes than `expect_workable` does at every size.
test "in any window, the levers can be read and pressed, and hide none of the yard" {
  set_time_limit(3m)
  tab = open_world(has_touch_screen: each(false, true))
  tab.click("Pause")
  tab.click("Signal box")
  for (width, height) in [(1280, 720), (900, 500), (844, 390), (390, 800), (360, 640)] {
    tab.resize(width, height)
    (scene, box) = (tab.bounding_box(css(yard)), tab.bounding_box(css(".signal-box")))
    expect not box.overlaps(scene) and box.y + box.height < F64(height) and scene.height > 130
    for part in ["header", ".signal-box", "#prompt", "#lever-A", "#lever-D", "#lever-H"] {
      expect not tab.overflows_horizontally(css(part))
    }

    lever = tab.bounding_box(css("#lever-H"))
    expect lever.width >= 40 and lever.height >= 40
    expect tab.bounding_box(css(".queue ol")).width > 200
  }
}

test "a phone on its side shows the yard and the pass, and a hint lights lever D" {
  set_time_limit(3m)
  (width, height) = each((740, 300), (568, 300), (568, 320), (667, 375), (844, 390))
  tab = open_world(has_touch_screen: true)
  tab.resize(width, height)
  tab.tap("Signal box")
  expect tab.bounding_box(css(yard)).height >= 120
  standing = tab.bounding_box(css("#standing", text: "Pass 1, par 3"))
  expect not tab.bounding_boxes(css("button")).any(button => button.overlaps(standing))
  tab.tap("Hint")
  expect tab.texts(css(".lit strong")) == ["D"]
}

test "a short upright phone shows the yard, each lever's room and the next four cars" {
  set_time_limit(3m)
  (width, height) = each((375, 553), (320, 480), (375, 560), (375, 561))
  tab = open_world(has_touch_screen: true)
  tab.resize(width, height)
  tab.tap("Signal box")
  expect tab.texts(css(".lever small"))
    == ["absent", "closed", "8 free", "11 free", "10 free", "6 free", "absent", "absent"]
  rooms = tab.bounding_boxes(css(".lever small"))
  for at, lever in tab.bounding_boxes(css(".lever")) { expect holds(lever, rooms[at]) }

  expect tab.texts(css(".queue .car"))[..4] == ["28", "15", "26", "6"]
  queue = tab.bounding_box(css(".queue ol"))
  expect tab.bounding_boxes(css(".queue .car"))[..4].all(car => holds(queue, car))
  expect tab.bounding_box(css(yard)).height >= 120
}

test "a tapestry that's hidden on a low screen is back once the box is handed back" {
  set_time_limit(3m)
  tab = open_world()
  tab.resize(740, 339)
  tab.click("Signal box")
  look(tab)
  expect not tab.is_visible(css("#tapestry")) and not tab.is_visible("Over the Hump")
  tab.click("Signal box")
  look(tab)
  expect is_red(thread_color(tab, 63, 4.5)) and tab.is_visible("Over the Hump")
}

// ## The signal box on every screen

// The least sizes, those of some phones, and each side of every size at which the styles change.
const widths: List<Int> = [320, 375, 440, 441, 567, 568, 667, 820, 821, 1000, 1001, 1340, 1341]
const heights: List<Int> = [300, 339, 340, 440, 441, 480, 560, 561, 660, 661]

// All that there is to read or press, apart from what's in the yard or the queue of cars.
const parts = "h1, .news > *, .scores > *, .steps > *, .controls button, #yard, #prompt, .queue ol, .signal-box button, #tapestry"

fn expect_laid_out(outer: BoundingBox, boxes: [BoundingBox]) {
  for at, box in boxes {
    expect holds(outer, box)
    for other in boxes[..at] { expect not box.overlaps(other) }
  }
}

fn expect_workable(tab: BrowserTab, width: Int, height: Int) {
  tab.resize(width, height)
  scene = tab.bounding_box(css(yard))
  expect scene.height >= 120
  expect_laid_out(scene, tab.bounding_boxes(css(".yard button")))

  window = BoundingBox { x: 0, y: 0, width: F64(width), height: F64(height) }
  expect_laid_out(window, tab.bounding_boxes(css(parts)))
  expect tab.bounding_boxes(css("main button")).size == 22
  expect tab.bounding_boxes(css(".news > *, #standing, #tally, #prompt")).size == 5
  expect not tab.overflows_horizontally(css(".scores > *, #prompt, main button, .lever > *"))
  if 440 <= width <= 1340 { expect not tab.overflows_horizontally(css(".news > *")) }
  expect height < 340 or tab.bounding_box(css("#tapestry")).height >= 30

  labels = tab.bounding_boxes(css(".lever > *")).chunks(3).list()
  for at, lever in tab.bounding_boxes(css(".lever")) {
    expect lever.width >= 34 and lever.height >= 40
    expect_laid_out(lever, labels[at])
  }

  if tab.count(css(".queue .car")) > 0 {
    cars = tab.bounding_boxes(css(".queue li:nth-child(-n + 4) .car"))
    expect_laid_out(tab.bounding_box(css(".queue ol")), cars)
  }
}

fn expect_workable_on_every_screen(tab: BrowserTab) {
  for width in widths {
    for height in heights {
      if width >= 568 or height >= 480 { expect_workable(tab, width, height) }
    }
  }
}

test "on every screen, the yard can be seen and the signal box worked at once" {
  set_time_limit(5m)
  tab = open_world(has_touch_screen: each(false, true))
  tab.click("Pause")
  tab.click("Signal box")
  expect_workable_on_every_screen(tab)
}

test "that's still so with a verdict, a long plan, and the longest things that the page says" {
  set_time_limit(10m)
  tab = open_world(has_touch_screen: true)
  tab.set_frame_rate(4)
  tab.click("Train")
  tab.type("The next train", "Exactly backward")
  tab.click("Done")
  tab.click("5×")
  wait_for(tab, "The train is in 4 stretches")
  tab.press("x")
  for _ in 0..36 {
    tab.press("n")
    tab.click(css(".lit"))
  }

  wait_for(tab, "Arriving")
  tab.click("Sidings")
  for siding in ["C", "D"] { tab.type("Length of siding {siding}", "22") }
  for siding in ["E", "F"] { tab.click("Siding {siding} is open") }
  tab.press("escape")
  tab.click("Pause")
  tab.click("Hint")
  expect tab.is_visible("Last train: 3 passes, at its par of 3")
  expect tab.count(css(".steps li")) >= 6 and prompt(tab).starts_with("The planner would send")
  expect_workable_on_every_screen(tab)

  tab.press("c")
  tab.click("Play")
  wait_for(tab, "waiting at the crest")
  tab.click("Sidings")
  tab.click("Siding D is open")
  tab.press("escape")
  expect becomes_true(1m, () => tab.is_visible("After pass 1, unscored"))
  tab.click("Pause")
  expect activity(tab) == "Pass 1 cut short. Sorting takes at least two open sidings."
  expect prompt(tab) == "The sidings can't sort this train, so it takes no choices."
  expect_workable_on_every_screen(tab)
}
