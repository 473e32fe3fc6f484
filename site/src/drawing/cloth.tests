import ../motion/helpers { railway_with }
import ../motion/railway { skip_trains }

// How far each thread of the last stripes is from the cloth's edge, and how much of it is there.
fn on_loom(railway: Railway) -> List<F32> {
  threads.threads(railway, railway.dispatcher.tapestry.next_number() - 1)
    .flat_map(thread => [thread.to.x - edge_of(railway), thread.drawn])
}

// A month on screen weaves about 100,000 stripes.
test "however many stripes came before, a train's are woven and wound on just as the first were" {
  set_time_limit(2m)
  var fresh = railway_with([4, 4, 4], :sorted), aged = railway_with([4, 4, 4], :sorted)
  skip_trains(edit fresh, 10)
  skip_trains(edit aged, each(65, 1000, 30_000, 150_005))
  for _ in 0..40 * 144 {
    fresh.settle(1.0 / 144)
    fresh.run(1.0 / 144)
    aged.settle(1.0 / 144)
    aged.run(1.0 / 144)
    expected = on_loom(fresh)
    for at, seen in on_loom(aged) { expect (seen - expected[at]).abs() < 0.01 }
  }

  expect aged.dispatcher.tapestry.latest_train().size > 1
}
