// The tests of the dispatcher's parts can also use the helpers that are declared here.
import random
import ./cars { Stop, train_for }
import ./helpers { dispatcher_with, opening_yard, riffled_twelve, run, sidings_named, work }

// ## Helpers

// The riffled train on sidings C and D of this length, once this many cars have gone over.
fn partway(length: Length, gone: Int) -> Dispatcher {
  var dispatcher = dispatcher_with([0, 0, length, length], riffled_twelve)
  for _ in 0..gone { _ = dispatcher.hump() }
  dispatcher
}

fn Dispatcher.toggle(edit self, siding: SidingId) {
  @set_track(siding, Track { ..@wanted[siding], is_open: not @wanted[siding].is_open })
}

fn Dispatcher.finish_pass(edit self) -> List<Stop> {
  while not @yard.is_gathered() { expect work(edit self) }
  @yard.lead.map(car => car.stop)
}

fn Dispatcher.finish(edit self) -> List<Stop> {
  run(edit self)
  @depart().map(car => car.stop)
}

fn Dispatcher.stops(self) -> List<Stop> { @yard.lead.map(car => car.stop) }

fn Dispatcher.causes(self) -> List<Cause> { @tapestry.stripes.map(stripe => stripe.cause) }

// A train that has just arrived, with a person in the box.
fn manned(lengths: [Length], stops: [Stop]) -> Dispatcher {
  dispatcher_with(lengths, stops, has_box: true)
}

fn Dispatcher.pull(edit self, letters: Str) {
  for siding in sidings_named(letters) {
    expect @refusal(siding) is none
    @choose(siding)
  }
}

fn Dispatcher.follow_hints(edit self) {
  run(edit self)
  while @hint() is some(siding) {
    @choose(siding)
    run(edit self)
  }
}

// Pulls some levers, which are often the hinted ones, and may be refused.
fn Dispatcher.dabble(edit self, edit rng: random.Rng) {
  is_careful = rng.below(3) == 0
  for _ in 0..rng.below(8) {
    @choose(if is_careful { @hint() else 0 } else { rng.between(1, 5) })
  }
}

fn Dispatcher.see_off(edit self) -> Score? {
  expect @order() == :depart and in_delivery_order(@depart())
  @scorecard.last
}

// ## The engine's work

test "a train goes through the passes that were foretold" {
  var dispatcher = dispatcher_with([4, 4], [8, 7, 6, 5, 4, 3, 2, 1])
  expect dispatcher.stretches_to_come() == [4, 2, 1]
  expect dispatcher.finish() == [1, 2, 3, 4, 5, 6, 7, 8]
  expect dispatcher.passes_begun == 3
}

test "the switch list has the sidings that the cars will be sent to" {
  var dispatcher = dispatcher_with([2, 2], [3, 1, 4, 2])
  expect dispatcher.switch_list() == [1, 0, 1, 0]
  _ = dispatcher.hump()
  expect dispatcher.switch_list() == [0, 1, 0]
}

test "a sorted train departs without a pass" {
  dispatcher = dispatcher_with([4, 4], [1, 5, 5, 6])
  expect dispatcher.order() == :depart and dispatcher.passes_begun == 0
}

test "the tapestry gets a stripe for the arrival, and one for each pass" {
  var dispatcher = dispatcher_with([2, 2], [4, 3, 2, 1])
  _ = dispatcher.finish()
  stripes = dispatcher.tapestry.stripes
  expect stripes.map(stripe => stripe.cars.map(car => Int(car.stop)))
    == [[4, 3, 2, 1], [3, 1, 4, 2], [1, 2, 3, 4]]
  expect stripes.map(stripe => stripe.stretch_count) == [4, 2, 1]
}

// ## Changing the sidings

test "a train waits for room, and goes on once it has some" {
  var dispatcher = dispatcher_with([2, 1], [4, 3, 2, 1])
  expect dispatcher.order() == :wait
  dispatcher.set_track(1, Track { length: 2 })
  expect dispatcher.finish() == [1, 2, 3, 4]
}

test "a siding that's closed during a pass takes no more, and is shut once its cars have left" {
  var dispatcher = partway(12, 4)
  dispatcher.toggle(3)
  expect dispatcher.switch_list() == [2; 8] and dispatcher.yard.sidings[3].track.is_open
  expect dispatcher.finish_pass() == [1, 2, 9, 3, 10, 4, 11, 5, 12, 6, 7, 8]
  expect dispatcher.order() == :wait and not dispatcher.is_cut_short
  expect dispatcher.yard.sidings[3].track == Track { length: 12, is_open: false }
}

test "a pass with too little room left is cut short, and still counts and weaves a stripe" {
  var dispatcher = partway(6, 4)
  dispatcher.toggle(3)
  expect dispatcher.is_cut_short and dispatcher.order() == :collect(3)
  expect dispatcher.finish_pass() == [1, 2, 7, 8, 9, 3, 10, 4, 11, 5, 12, 6]
  expect dispatcher.passes_begun == 1 and dispatcher.order() == :wait
  expect dispatcher.tapestry.stripes.map(stripe => stripe.cause) == [:arrival, :pass]
  dispatcher.toggle(3)
  expect dispatcher.finish() == riffled_twelve.sorted() and not dispatcher.is_cut_short
}

test "a siding that's shortened under its cars keeps them, and takes no more" {
  var dispatcher = partway(12, 6)
  dispatcher.set_track(3, Track { length: 2 })
  expect dispatcher.yard.sidings[3].cars.map(car => car.stop) == [7, 8, 9]
  expect dispatcher.yard.sidings[3].track.length == 3
  expect dispatcher.finish_pass() == [1, 2, 3, 10, 4, 11, 5, 12, 6, 7, 8, 9]
  expect dispatcher.yard.sidings[3].track.length == 2
}

test "a change that leaves room for the rest of a pass doesn't alter it" {
  var dispatcher = partway(12, 6)
  dispatcher.set_track(3, Track { length: 6 })
  dispatcher.set_track(0, Track { length: 12 })
  expect dispatcher.switch_list() == [3, 2, 3, 2, 3, 2]
}

test "a pass that's routed again still sorts the train, if it can" {
  var dispatcher = partway(12, 1)
  dispatcher.set_track(1, Track { length: 12 })
  dispatcher.toggle(2)
  expect dispatcher.switch_list() == [1, 3, 1, 3, 1, 3, 1, 3, 1, 3, 1]
  expect dispatcher.finish() == riffled_twelve.sorted() and dispatcher.passes_begun == 1
}

test "a new plan that sorts the train early isn't carried on with" {
  var dispatcher = dispatcher_with([4, 5, 4], [1, 1, 1, 1, 1, 2, 1, 1, 1, 1, 1, 1])
  _ = dispatcher.hump()
  dispatcher.set_track(2, Track { length: 0 })
  for siding in 0..2 { dispatcher.set_track(siding, Track { length: 6 }) }
  expect dispatcher.finish().last() == 2
}

test "a longer siding doesn't cost a pass, even where a fresh plan would" {
  stops: List<Stop> = [
    26, 4, 18, 23, 6, 29, 16, 25, 6, 27, 16, 12, 14, 7, 19, 17, 8, 28, 2, 21, 22, 26, 5, 1, 13, 21,
    20, 1, 10, 15, 9, 11, 11, 30, 24, 3,
  ]

  var dispatcher = dispatcher_with(opening_yard, stops)
  expect dispatcher.course.plan?.size == 2
  dispatcher.set_track(2, Track { length: 12 })
  expect plan_passes(train_for(stops), dispatcher.wanted)?.size == 3

  // Nor does closing one and opening it again, before the trains move.
  if each(false, true) {
    dispatcher.confirm_changes()
    for _ in 0..2 { dispatcher.toggle(3) }
  }

  expect dispatcher.finish() == stops.sorted() and dispatcher.passes_begun == 2
}

test "another siding saves a pass where it can, and the old plan goes if it no longer fits" {
  var dispatcher = dispatcher_with([9, 9], [9, 8, 7, 6, 5, 4, 3, 2, 1])
  expect dispatcher.course.plan?.size == 4
  dispatcher.set_track(2, Track { length: 9 })
  expect dispatcher.course.plan?.size == 2
  dispatcher.set_track(2, Track { length: 9, is_open: false })
  expect dispatcher.course.plan?.size == 4
}

// ## Moving cars by hand

test "a waiting train that's sorted by hand departs" {
  var dispatcher = dispatcher_with([], [3, 1, 2])
  dispatcher.move_cars([(0, 2)])
  expect dispatcher.order() == :depart
}

test "a car that's moved during a pass keeps its siding" {
  var dispatcher = dispatcher_with([2, 2], [3, 1, 4, 2])
  _ = dispatcher.hump()
  dispatcher.move_cars([(0, 1)])
  expect dispatcher.forecast().map(car => car.stop) == [1, 2, 3, 4]
  expect dispatcher.stretches_to_come().is_empty()
}

test "moves by hand share one stripe, which goes if they're undone" {
  var dispatcher = dispatcher_with([2, 2], [4, 3, 2, 1])
  dispatcher.move_cars([(0, 1)])
  dispatcher.move_cars([(1, 3)])
  expect dispatcher.tapestry.stripes.map(stripe => stripe.cause) == [:arrival, :hand]
  expect dispatcher.tapestry.stripes[1].cars == dispatcher.yard.lead
  dispatcher.move_cars([(3, 0)])
  expect dispatcher.tapestry.stripes.size == 1
}

// ## Any mix of changes

type Event = work(u8) | lay(SidingId, Track) | move(u8, u8)

test "whatever a person does meanwhile, the train leaves in order" (
  stops: [Stop; 12],
  events: List<Event>,
) {
  var dispatcher = dispatcher_with([4, 5, 4], stops)
  for event in events {
    size = dispatcher.yard.lead.size
    match event {
      :work(times) => for _ in 0..times % 16 { _ = work(edit dispatcher) }
      :lay(siding, track) => dispatcher.set_track(siding, track)
      :move(from, to) => if size > 0 { dispatcher.move_cars([(Int(from) % size, Int(to) % size)]) }
    }
  }

  for siding in 0..2 { dispatcher.set_track(siding, Track { length: 6 }) }
  expect dispatcher.finish() == stops.sorted()
  expect dispatcher.yard.sidings.map(siding => siding.track) == dispatcher.wanted
}
