// The page's layout while a person has the signal box, on screens down to the smallest phones.
import test_tabs { BoundingBox, css }
import ./viewer { open_world, yard }

with test_tabs

// A browser rounds each edge to a sixty-fourth of a pixel.
fn holds(outer: BoundingBox, inner: BoundingBox) -> Bool {
  slack = 1.0 / 64
  outer.x - slack <= inner.x
    and outer.y - slack <= inner.y
    and inner.x + inner.width <= outer.x + outer.width + slack
    and inner.y + inner.height <= outer.y + outer.height + slack
}

test "a phone on its side shows the yard and the pass, and a hint lights lever D" {
  set_time_limit(3m)
  (width, height) = each((740, 300), (568, 300), (568, 320), (667, 375), (844, 390))
  tab = open_world(has_touch_screen: true)
  tab.resize(width, height)
  tab.tap("Signal box")
  expect tab.bounding_box(css(yard)).height >= 120
  standing = tab.bounding_box(css("#standing", text: "Pass 1, par 3"))
  expect not tab.bounding_boxes(css("button")).any(button => button.overlaps(standing))
  tab.tap("Hint")
  expect tab.texts(css(".lit strong")) == ["D"]
}

test "a short upright phone shows the yard, each lever's room and the next four cars" {
  set_time_limit(3m)
  (width, height) = each((375, 553), (320, 480), (375, 560), (375, 561))
  tab = open_world(has_touch_screen: true)
  tab.resize(width, height)
  tab.tap("Signal box")
  expect tab.texts(css(".lever small"))
    == ["absent", "closed", "8 free", "11 free", "10 free", "6 free", "absent", "absent"]
  rooms = tab.bounding_boxes(css(".lever small"))
  for at, lever in tab.bounding_boxes(css(".lever")) { expect holds(lever, rooms[at]) }

  expect tab.texts(css(".queue .car"))[..4] == ["28", "15", "26", "6"]
  queue = tab.bounding_box(css(".queue ol"))
  expect tab.bounding_boxes(css(".queue .car"))[..4].all(car => holds(queue, car))
  expect tab.bounding_box(css(yard)).height >= 120
}
