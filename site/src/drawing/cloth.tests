import ../motion/helpers { pull, railway_with, run_until }
import ../motion/railway { manned_railway, skip_trains }

// How far each thread of the last stripes is from the cloth's edge, and how much of it is there.
fn on_loom(railway: Railway) -> List<F32> {
  threads.threads(railway, railway.dispatcher.tapestry.next_number() - 1)
    .flat_map(thread => [thread.to.x - edge_of(railway), thread.drawn])
}

// A month on screen weaves about 100,000 stripes.
test "however many stripes came before, a train's are woven and wound on just as the first were" {
  set_time_limit(2m)
  var fresh = railway_with([4, 4, 4], :sorted), aged = railway_with([4, 4, 4], :sorted)
  skip_trains(edit fresh, 10)
  skip_trains(edit aged, each(65, 1000, 30_000, 150_005))
  for _ in 0..40 * 144 {
    fresh.settle(1.0 / 144)
    fresh.run(1.0 / 144)
    aged.settle(1.0 / 144)
    aged.run(1.0 / 144)
    expected = on_loom(fresh)
    for at, seen in on_loom(aged) { expect (seen - expected[at]).abs() < 0.01 }
  }

  expect aged.dispatcher.tapestry.latest_try().size > 1
}

test "the plain cloth looks the same a repeat later, so it doesn't jump as its origin moves on" (
  along: i16,
  down: u8,
) {
  (at, sky) = (vec2(F32(along) / 16, F32(down) / 255 * height), Sky(Daytime {}, 0.3))
  later = at + vec2(repeat_stripes * stripe_pitch, 0)
  expect (ground_at(at, 9999, sky).r - ground_at(later, 9999, sky).r).abs() < 0.002
}

test "a stripe is framed just if a person sent a car in its pass" {
  var railway = manned_railway([2, 2], [4, 3, 2, 1])
  pull(edit railway, "B")
  run_until(edit railway, it => it.dispatcher.passes_begun == 1)
  railway.hand_back()
  run_until(edit railway, it => it.dispatcher.order() == :depart)
  railway.settle(10)
  stitched = embroidery(railway, 0)
  is_framed = railway.dispatcher.tapestry.latest_try().map(
    stripe => stitched.has(frame_at(stripe_left(stripe.number, railway.loom), stripe_width)[0])
  )
  expect is_framed == [false, true, false]
}
