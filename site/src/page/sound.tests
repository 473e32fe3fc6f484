import test_tabs { css, wait }
import ../viewer { numbers_in, open_world, wait_for }

data Ear {}

Ear is Bell {
  fn ring(self, _stop: Stop, _delay: F64) {}
}

with test_tabs, Bell = Ear {}

fn heard() -> List<Int> { Bell.ring.calls.map(call => Int(call.args.stop)) }

test "each car rings as it goes over the hump, once the sound is on" {
  set_time_limit(3m)
  tab = open_world()
  wait(1s)
  expect heard().is_empty()
  tab.click("Sound")
  tab.click("Train")
  (to_hump, so_far) = (numbers_in(tab, ".car"), heard().size)
  tab.click("Done")
  wait_for(tab, "collecting")
  expect heard()[so_far..] == to_hump
}

test "the last car of one pass rings again, if it's the first of the next" {
  set_time_limit(3m)
  tab = open_world()
  tab.click("Sound")
  wait_for(tab, "9 stretches")
  wait(5s)
  tab.click("Train")
  expect heard().last() == 10 and numbers_in(tab, ".car")[6] == 10
  tab.focus(css(".cars li:nth-child(7) button"))
  tab.press("space")
  for _ in 0..6 { tab.press("left") }
  tab.press("space")
  (to_hump, so_far) = (numbers_in(tab, ".car"), heard().size)
  tab.click("Done")
  wait_for(tab, "collecting")
  expect to_hump[0] == 10 and heard()[so_far..] == to_hump
}

test "at any speed and frame rate, every car rings once in a pass, and once as it leaves" {
  set_time_limit(3m)
  (speed, frames) = each(("2×", 10), ("5×", 10), ("5×", 4))
  tab = open_world()
  tab.set_frame_rate(frames)
  tab.click(speed)
  wait_for(tab, "4 stretches")
  wait(if speed == "5×" { 1s } else { 2500ms })
  tab.click("Train")
  train = numbers_in(tab, ".car")
  expect train.size == 36
  tab.click("Done")
  tab.click("Sound")
  wait_for(tab, "leaves after 3 passes")
  expect heard() == train + train.sorted()
}
