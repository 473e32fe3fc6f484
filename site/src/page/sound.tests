import test_tabs { wait }
import ../viewer { numbers_in, open_world, wait_for }

data Ear {}

Ear is Bell {
  fn ring(self, _stop: Stop, _delay: F64) {}
}

with test_tabs, Bell = Ear {}

fn heard() -> List<Int> { Bell.ring.calls.map(call => Int(call.args.stop)) }

test "each car rings as it goes over the hump, once the sound is on" {
  set_time_limit(3m)
  tab = open_world()
  wait(1s)
  expect heard().is_empty()
  tab.click("Sound")
  tab.click("Train")
  (to_hump, so_far) = (numbers_in(tab, ".car"), heard().size)
  tab.click("Done")
  wait_for(tab, "collecting")
  expect heard()[so_far..] == to_hump
}
