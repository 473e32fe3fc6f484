import random
import ./cars { Stop, train_for }
import ./helpers { long_train, riffled_twelve, run }
import ./scorecard { Tally }

test "a train that's started over after a useless pass leaves at par, with four stripes" {
  var dispatcher = manned([0, 0, 6, 6], riffled_twelve)
  dispatcher.pull("CCCCCCDDDDDD")
  run(edit dispatcher)
  expect dispatcher.stops() == riffled_twelve and dispatcher.passes_begun == 1
  dispatcher.start_over()
  expect dispatcher.passes_begun == 0 and dispatcher.par() == 1 and dispatcher.order() == :hold
  dispatcher.pull("DCDCDCDCDCDC")
  run(edit dispatcher)
  expect dispatcher.see_off() == Score { passes: 1, par: 1 }
  expect dispatcher.scorecard.tally == scorecard.Tally { at: 1 }
  expect dispatcher.causes() == [:arrival, :signaled, :arrival, :signaled]
}

test "a train that's started over and handed back takes the planner's passes, and has no score" {
  arrived: List<cars.Stop> = [4, 2, 2, 1, 4, 4, 3, 2, 3, 1, 3, 1]
  var dispatcher = manned([0, 0, 6, 8], arrived)
  dispatcher.pull("DDDCDDCDCCCC")
  run(edit dispatcher)
  expect dispatcher.stops() == [1, 3, 3, 1, 3, 1, 4, 2, 2, 4, 4, 2]
  dispatcher.start_over()
  expect dispatcher.stops() == arrived and dispatcher.par() == 3
  dispatcher.hand_back()
  run(edit dispatcher)
  expect dispatcher.see_off() is none and dispatcher.passes_begun == 3
  expect dispatcher.scorecard.tally == scorecard.Tally {}
}

test "starting over before the first pass only clears the choices, and again changes nothing" {
  var dispatcher = manned([0, 0, 12, 12], riffled_twelve)
  before = copy dispatcher
  dispatcher.pull(each("DCD", "CCC"))

  // A car that's been moved and put back leaves the train as it arrived.
  if each(false, true) { dispatcher.move_cars([(0, 5), (5, 0)]) }
  for _ in 0..2 {
    dispatcher.start_over()
    expect dispatcher.choices().is_empty() and dispatcher == before
  }
}

test "an unscored train that's started over waits for its closed siding, and is then scored" {
  var dispatcher = manned([0, 0, 6, 6], riffled_twelve)
  dispatcher.pull("CCCCCCDDDDDD")
  run(edit dispatcher)
  dispatcher.set_track(3, Track { length: 6, is_open: false })
  if each(false, true) { dispatcher.confirm_changes() }
  expect dispatcher.scorecard.round_on(dispatcher.wanted) == :unscored
  dispatcher.start_over()
  expect not dispatcher.wanted[3].is_open and dispatcher.order() == :wait
  expect dispatcher.passes_begun == 0
  dispatcher.set_track(3, Track { length: 6 })
  dispatcher.follow_hints()
  expect dispatcher.see_off() == Score { passes: 1, par: 1 }
}

test "undoing a change brings back no choice, and no pass, from before starting over" {
  var dispatcher = manned([0, 0, 6, 6], riffled_twelve)
  dispatcher.pull("DCD")
  for _ in 0..each(0..3) { _ = dispatcher.hump() }
  dispatcher.set_track(3, Track { length: 6, is_open: false })
  dispatcher.start_over()
  dispatcher.set_track(3, Track { length: 6 })
  expect dispatcher.choices().is_empty() and dispatcher.yard.is_gathered()
  expect dispatcher.course.to_hump.is_empty() and dispatcher.par() == 1
}

test "starting over keeps the last train's verdict, and never calls that train back" {
  var dispatcher = manned([0, 0, 6, 6], riffled_twelve)
  dispatcher.follow_hints()
  _ = dispatcher.see_off()
  before = copy dispatcher
  dispatcher.start_over()
  expect dispatcher == before

  dispatcher.receive(train_for([3, 2, 1]))
  dispatcher.pull("CC")
  run(edit dispatcher)
  dispatcher.start_over()
  expect dispatcher.stops() == [3, 2, 1] and dispatcher.scorecard == before.scorecard
  expect dispatcher.causes() == [:arrival, :signaled, :arrival, :arrival]
}

test "a long train that's started over at any moment goes on just as a new arrival does" (
  seed: u32,
) {
  set_time_limit(2m)
  var rng = random.new(seed), dispatcher = long_train(:with_car_to_hump, edit rng)
  if rng.below(2) == 0 { dispatcher.take_box() }
  dispatcher.dabble(edit rng)
  while not dispatcher.choices().is_empty() and rng.below(4) > 0 { _ = dispatcher.hump() }
  if rng.below(2) == 0 { dispatcher.set_track(5, Track { length: rng.below(3) }) }
  dispatcher.start_over()

  var arrival = Dispatcher(dispatcher.wanted)
  if dispatcher.box is not none { arrival.take_box() }
  arrival.receive(dispatcher.yard.manifest)
  expect dispatcher.yard == arrival.yard and dispatcher.course.plan == arrival.course.plan
  var twin = copy rng
  dispatcher.dabble(edit rng)
  arrival.dabble(edit twin)
  dispatcher.follow_hints()
  arrival.follow_hints()
  expect dispatcher.tapestry.latest_try().map(stripe => (stripe.cause, stripe.cars))
    == arrival.tapestry.stripes.map(stripe => (stripe.cause, stripe.cars))
  expect dispatcher.see_off() == arrival.see_off()
}

test "a train that has made no pass gets a new arrival's par, though its old plan was shorter" {
  stops: List<cars.Stop> = [1, 9, 1, 3, 10, 10, 10, 7, 9, 2, 9, 10]
  var dispatcher = manned([0, 0, 5, 7], stops)
  dispatcher.set_track(2, Track { length: 6 })
  expect dispatcher.par() == 2 and manned([0, 0, 6, 7], stops).par() == 3
  dispatcher.start_over()
  expect dispatcher.par() == 3 and dispatcher.causes() == [:arrival]
}
