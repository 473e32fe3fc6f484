import random
import ./cars { Stop, train_for }
import ./helpers { dispatcher_with, long_train, riffled_twelve, run, sidings_named }
import ./scorecard { Tally }

// A train that has just arrived, with a person in the box.
fn manned(lengths: [Length], stops: [Stop]) -> Dispatcher {
  dispatcher_with(lengths, stops, has_box: true)
}

fn Dispatcher.pull(edit self, letters: Str) {
  for siding in sidings_named(letters) {
    expect @refusal(siding) is none
    @choose(siding)
  }
}

fn Dispatcher.follow_hints(edit self) {
  run(edit self)
  while @hint() is some(siding) {
    @choose(siding)
    run(edit self)
  }
}

fn Dispatcher.stops(self) -> List<Stop> { @yard.lead.map(car => car.stop) }

fn Dispatcher.see_off(edit self) -> Score? {
  expect @order() == :depart and in_delivery_order(@depart())
  @scorecard.last
}

fn Dispatcher.causes(self) -> List<Cause> { @tapestry.stripes.map(stripe => stripe.cause) }

test "a train is held until it's chosen for, and each car goes where it was chosen to" {
  var dispatcher = manned([0, 0, 6, 6], riffled_twelve)
  expect dispatcher.order() == :hold and dispatcher.passes_begun == 0
  dispatcher.pull("DCDCDCDCDCDC")
  expect dispatcher.refusal(2) == :all_chosen and dispatcher.hint() is none
  run(edit dispatcher)
  expect dispatcher.order() == :depart and dispatcher.passes_begun == 1
  expect dispatcher.causes() == [:arrival, :signaled]
  expect dispatcher.see_off() == Score { passes: 1, par: 1 }
  expect dispatcher.scorecard.tally == Tally { at: 1 }
}

test "a full, absent or closed siding is refused, and a useless pass counts" {
  var dispatcher = manned([0, 0, 6, 6], riffled_twelve)
  dispatcher.set_track(1, Track { length: 9, is_open: false })
  dispatcher.pull("CCCCCC")
  if each(false, true) { run(edit dispatcher) }
  before = copy dispatcher
  for (siding, reason) in [(2, Refusal.full), (0, :absent), (1, :closed)] {
    expect dispatcher.refusal(siding) == reason
    dispatcher.choose(siding)
    expect dispatcher == before
  }

  dispatcher.pull("DDDDDD")
  run(edit dispatcher)
  expect dispatcher.stops() == riffled_twelve and dispatcher.passes_begun == 1
  expect dispatcher.causes() == [:arrival, :signaled]
  dispatcher.follow_hints()
  expect dispatcher.see_off() == Score { passes: 2, par: 1 }
  expect dispatcher.scorecard.tally == Tally { over: 1 }
}

test "only a choice whose car hasn't gone over is taken back" {
  var dispatcher = manned([0, 0, 6, 6], riffled_twelve)
  dispatcher.pull("DCC")
  expect dispatcher.spare_room(2) == 4 and dispatcher.last_car_for(2)?.stop == 8
  dispatcher.take_back()
  run(edit dispatcher)
  before = copy dispatcher
  dispatcher.take_back()
  expect dispatcher == before and dispatcher.unchosen()[0].stop == 8
  expect dispatcher.spare_room(2) == 5 and dispatcher.last_car_for(2)?.stop == 1
  expect dispatcher.spare_room(3) == 5 and dispatcher.last_car_for(3)?.stop == 7
  expect dispatcher.hint() == 3
}

test "no choice is taken for a train that's sorted, that can't be, or that's being collected" {
  expect manned([4, 4], [1, 2, 3]).refusal(0) == :sorted
  expect manned([4], [2, 1, 3]).refusal(0) == :unsortable
  var dispatcher = manned([4, 4], [2, 1])
  dispatcher.pull("AB")
  for _ in 0..2 { _ = dispatcher.hump() }
  expect dispatcher.refusal(0) == :collecting and dispatcher.unchosen().is_empty()
}

test "the planner finishes a pass that a person began in their own way, and sorts the train" {
  var dispatcher = manned([0, 12, 12, 12], riffled_twelve)
  dispatcher.pull("CB")
  run(edit dispatcher)
  dispatcher.pull(each("", "BD"))
  dispatcher.hand_back()
  expect dispatcher.switch_list() == sidings_named("CBCBCBCBCB")
  run(edit dispatcher)
  expect dispatcher.order() == :depart and dispatcher.causes() == [:arrival, :signaled]
  expect dispatcher.see_off() == Score { passes: 1, par: none }
}

test "a car that lost its planned siding gets it back, if a later choice leaves room there" {
  var dispatcher = manned([4, 4], [8, 7, 6, 5, 4, 3, 2, 1])
  expect dispatcher.switch_list() == sidings_named("BABABABA")
  dispatcher.pull("A")
  expect dispatcher.switch_list() == sidings_named("AABABABB")
  run(edit dispatcher)
  dispatcher.pull("B")
  expect dispatcher.switch_list() == sidings_named("BBABABA")
}

// Pulls some levers, which are often the hinted ones, and may be refused.
fn Dispatcher.dabble(edit self, edit rng: random.Rng) {
  is_careful = rng.below(3) == 0
  for _ in 0..rng.below(8) {
    @choose(if is_careful { @hint() else 0 } else { rng.between(1, 5) })
  }
}

test "choices that are taken back, or handed back, leave the plan just as it was" (seed: u32) {
  set_time_limit(2m)
  var rng = random.new(seed), dispatcher = long_train(:with_car_to_hump, edit rng)
  before = copy dispatcher
  dispatcher.take_box()
  dispatcher.dabble(edit rng)
  if rng.below(2) == 0 {
    while not dispatcher.choices().is_empty() { dispatcher.take_back() }
    expect dispatcher.hint() == before.switch_list().first()
  }

  dispatcher.hand_back()
  expect dispatcher == before
}

test "the hints give what's forecast, and so does the planner if it's handed the box" (seed: u32) {
  set_time_limit(2m)
  var rng = random.new(seed), dispatcher = long_train(:with_car_to_hump, edit rng)
  dispatcher.take_box()
  dispatcher.dabble(edit rng)
  run(edit dispatcher)
  foretold = dispatcher.outlook()
  var handed = copy dispatcher
  handed.hand_back()
  run(edit handed)
  dispatcher.follow_hints()
  counts = dispatcher.tapestry.stripes.map(stripe => stripe.stretch_count)
  expect counts[counts.size - foretold.size..] == foretold and dispatcher.order() == :depart
  expect handed.tapestry.stripes.map(stripe => stripe.cars)
    == dispatcher.tapestry.stripes.map(stripe => stripe.cars)
}

test "a shorter siding drops choices, undoing that brings them back, and a move clears them" {
  var dispatcher = manned([0, 0, 12, 12], riffled_twelve)
  dispatcher.pull("DCDCDC")
  for (length, kept) in [(2, "DCDC"), (0, ""), (1, "DC"), (12, "DCDCDC")] {
    dispatcher.set_track(3, Track { length })
    expect dispatcher.choices() == sidings_named(kept)
  }

  dispatcher.move_cars([(11, 10)])
  expect dispatcher.choices().is_empty() and dispatcher.order() == :hold
}

test "dropped choices are gone once the trains move, or a person chooses, takes back or moves" {
  var dispatcher = manned([0, 0, 12, 12], riffled_twelve)
  dispatcher.pull("DCDCDC")
  dispatcher.set_track(3, Track { length: 2 })
  match each(0..6) {
    0 => dispatcher.confirm_changes()
    1 => dispatcher.pull("C")
    2 => dispatcher.take_back()
    3 => dispatcher.move_cars([(11, 10)])
    4 => _ = dispatcher.hump()
    else => {
      dispatcher.hand_back()
      dispatcher.take_box()
    }
  }

  before = dispatcher.choices()
  dispatcher.set_track(3, Track { length: 12 })
  expect dispatcher.choices() == before and before.size < 6
}

test "a closed siding cuts a person's pass short, and the train waits and takes no choice" {
  var dispatcher = manned([0, 0, 6, 6], riffled_twelve)
  dispatcher.pull("DCDC")
  run(edit dispatcher)
  dispatcher.set_track(3, Track { length: 6, is_open: false })
  expect dispatcher.is_cut_short
  run(edit dispatcher)
  expect dispatcher.stops() == [1, 2, 7, 8, 9, 3, 10, 4, 11, 5, 12, 6]
  expect dispatcher.refusal(2) == :unsortable
  dispatcher.set_track(3, Track { length: 6 })
  dispatcher.follow_hints()
  expect dispatcher.see_off() is some(Score { par: none, .. })
  expect dispatcher.scorecard.tally == Tally {}
}

test "undoing brings back a pass and its choices, even where cutting it short would save a pass" {
  var dispatcher = manned([3, 3, 3], [2, 1, 3, 4, 5, 6, 7])
  dispatcher.pull("BA")
  run(edit dispatcher)
  dispatcher.pull("CA")
  dispatcher.set_track(2, Track {})
  expect dispatcher.is_cut_short
    and dispatcher.course.plan == some([])
    and dispatcher.choices().is_empty()
  dispatcher.choose(0)
  dispatcher.take_back()
  dispatcher.set_track(2, Track { length: 3 })
  expect not dispatcher.is_cut_short and dispatcher.choices() == sidings_named("CA")
}

test "once a person has strayed, a new siding may let the hints sort the train" {
  var dispatcher = manned([0, 0, 12, 12], riffled_twelve)
  dispatcher.pull("C")
  run(edit dispatcher)
  expect dispatcher.course.plan?.size == 1
  if each(false, true) {
    dispatcher.set_track(1, Track { length: 6 })
  } else {
    dispatcher.set_track(0, Track { length: 5 })
    expect dispatcher.course.plan?.size == 1
    dispatcher.set_track(1, Track { length: 1 })
  }

  dispatcher.follow_hints()
  expect dispatcher.order() == :depart and dispatcher.passes_begun == 1
}

test "a change that's undone costs a person no pass, and nor does more room" (seed: u32) {
  set_time_limit(2m)
  var rng = random.new(seed), dispatcher = long_train(:with_car_to_hump, edit rng)
  dispatcher.take_box()
  dispatcher.dabble(edit rng)
  for _ in 0..rng.below(2) * dispatcher.choices().size / 2 { _ = dispatcher.hump() }
  for _ in 0..rng.below(2) * rng.below(36) { dispatcher.choose(dispatcher.hint() else 0) }
  before = copy dispatcher
  siding = rng.between(2, 5)
  length = before.wanted[siding].length
  if rng.below(3) > 0 {
    dispatcher.set_track(siding, Track { length: rng.between(0, 22) })
  }

  dispatcher.set_track(siding, Track { length: length + rng.below(2) })
  expect dispatcher.choices() == before.choices()
  expect dispatcher.course.plan is some(plan)
    and before.course.plan is some(kept)
    and plan.size <= kept.size
}

test "hinted choices are still on the plan after a change that doesn't shorten it" {
  set_time_limit(2m)
  var rng = random.new(each(0..20)), dispatcher = long_train(:with_car_to_hump, edit rng)
  dispatcher.take_box()
  for _ in 0..5 { dispatcher.choose(dispatcher.hint() else 0) }
  before = copy dispatcher
  for is_open in [false, true] { dispatcher.set_track(3, Track { length: 16, is_open }) }
  dispatcher.take_back()
  dispatcher.hand_back()
  expect dispatcher.switch_list() == before.switch_list()
    and dispatcher.course.plan?.size == before.course.plan?.size
}

test "a person can beat par, and a train that's already in order has no score" {
  var dispatcher = manned([0, 0, 6, 8], [4, 2, 2, 1, 4, 4, 3, 2, 3, 1, 3, 1])
  expect dispatcher.par() == 3
  dispatcher.pull("DDDCDDCDCCCC")
  expect dispatcher.par() == 3 and dispatcher.outlook().size == 2
  run(edit dispatcher)
  expect dispatcher.stops() == [1, 3, 3, 1, 3, 1, 4, 2, 2, 4, 4, 2]
  dispatcher.pull("CDDCDCDCCDDC")
  run(edit dispatcher)
  expect dispatcher.see_off() == Score { passes: 2, par: 3 }
  dispatcher.receive(train_for([1, 2, 3]))
  expect dispatcher.see_off() is none and dispatcher.scorecard.tally == Tally { under: 1 }
}

test "par follows the plan until a person's first car, and counts the passes before it" {
  var dispatcher = manned([9, 9], [9, 8, 7, 6, 5, 4, 3, 2, 1])
  dispatcher.pull("AAA")
  expect dispatcher.par() == 4
  dispatcher.set_track(2, Track { length: 9 })
  expect dispatcher.par() == 2
  dispatcher.hand_back()
  for _ in 0..9 { _ = dispatcher.hump() }
  dispatcher.take_box()
  dispatcher.follow_hints()
  expect dispatcher.see_off() == Score { passes: 2, par: 2 }
}

test "a train is unscored by a move, by a change that stands, or by a car that the planner sends" {
  var dispatcher = manned([0, 0, 6, 6], riffled_twelve)
  dispatcher.pull("D")
  run(edit dispatcher)
  match each(0..5) {
    0 => dispatcher.move_cars([(0, 1)])
    1 => dispatcher.set_track(7, Track { length: 1, is_open: each(false, true) })
    2 => for length in [5, 7] { dispatcher.set_track(3, Track { length }) }
    3 => for length in [7, 6] {
      dispatcher.set_track(3, Track { length })
      dispatcher.confirm_changes()
    }
    else => {
      dispatcher.hand_back()
      _ = dispatcher.hump()
      dispatcher.take_box()
    }
  }

  expect dispatcher.par() is none
  dispatcher.follow_hints()
  expect dispatcher.see_off() == Score { passes: 1, par: none }
  expect dispatcher.scorecard.tally == Tally {}
}

test "but not by a change that's undone while paused, or by handing back for a moment" {
  var dispatcher = manned([0, 0, 6, 6], riffled_twelve)
  dispatcher.pull("DCDC")
  run(edit dispatcher)
  for is_open in [false, true] { dispatcher.set_track(3, Track { length: 6, is_open }) }
  for length in [4, 0] { dispatcher.set_track(7, Track { length, is_open: false }) }
  dispatcher.hand_back()
  dispatcher.take_box()
  dispatcher.follow_hints()
  expect dispatcher.see_off() == Score { passes: 1, par: 1 }
}

test "following every hint takes just what the planner would have, which is par" (seed: u32) {
  set_time_limit(2m)
  var rng = random.new(seed), dispatcher = long_train(:with_car_to_hump, edit rng)
  var alone = copy dispatcher
  run(edit alone)
  dispatcher.take_box()
  while dispatcher.order() != :depart {
    for _ in 0..rng.between(1, 20) { dispatcher.choose(dispatcher.hint() else 0) }
    if rng.below(3) == 0 {
      dispatcher.choose(rng.between(2, 5))
      dispatcher.take_back()
    }

    run(edit dispatcher)
  }

  expect dispatcher.tapestry.stripes.map(it => it.cars) == alone.tapestry.stripes.map(it => it.cars)
  expect dispatcher.see_off() == Score { passes: alone.passes_begun, par: alone.passes_begun }
}

// ## Starting over

test "a train that's started over after a useless pass leaves at par, with four stripes" {
  var dispatcher = manned([0, 0, 6, 6], riffled_twelve)
  dispatcher.pull("CCCCCCDDDDDD")
  run(edit dispatcher)
  expect dispatcher.stops() == riffled_twelve and dispatcher.passes_begun == 1
  dispatcher.start_over()
  expect dispatcher.passes_begun == 0 and dispatcher.par() == 1 and dispatcher.order() == :hold
  dispatcher.pull("DCDCDCDCDCDC")
  run(edit dispatcher)
  expect dispatcher.see_off() == Score { passes: 1, par: 1 }
  expect dispatcher.scorecard.tally == Tally { at: 1 }
  expect dispatcher.causes() == [:arrival, :signaled, :arrival, :signaled]
}

test "a train that's started over and handed back takes the planner's passes, and has no score" {
  arrived: List<Stop> = [4, 2, 2, 1, 4, 4, 3, 2, 3, 1, 3, 1]
  var dispatcher = manned([0, 0, 6, 8], arrived)
  dispatcher.pull("DDDCDDCDCCCC")
  run(edit dispatcher)
  expect dispatcher.stops() == [1, 3, 3, 1, 3, 1, 4, 2, 2, 4, 4, 2]
  dispatcher.start_over()
  expect dispatcher.stops() == arrived and dispatcher.par() == 3
  dispatcher.hand_back()
  run(edit dispatcher)
  expect dispatcher.see_off() is none and dispatcher.passes_begun == 3
  expect dispatcher.scorecard.tally == Tally {}
}

test "starting over before the first pass only clears the choices, and again changes nothing" {
  var dispatcher = manned([0, 0, 12, 12], riffled_twelve)
  before = copy dispatcher
  dispatcher.pull(each("DCD", "CCC"))

  // A car that's been moved and put back leaves the train as it arrived.
  if each(false, true) { dispatcher.move_cars([(0, 5), (5, 0)]) }
  for _ in 0..2 {
    dispatcher.start_over()
    expect dispatcher.choices().is_empty() and dispatcher == before
  }
}

test "an unscored train that's started over waits for its closed siding, and is then scored" {
  var dispatcher = manned([0, 0, 6, 6], riffled_twelve)
  dispatcher.pull("CCCCCCDDDDDD")
  run(edit dispatcher)
  dispatcher.set_track(3, Track { length: 6, is_open: false })
  if each(false, true) { dispatcher.confirm_changes() }
  expect dispatcher.scorecard.round_on(dispatcher.wanted) == :unscored
  dispatcher.start_over()
  expect not dispatcher.wanted[3].is_open and dispatcher.order() == :wait
  expect dispatcher.passes_begun == 0
  dispatcher.set_track(3, Track { length: 6 })
  dispatcher.follow_hints()
  expect dispatcher.see_off() == Score { passes: 1, par: 1 }
}

test "undoing a change brings back no choice, and no pass, from before starting over" {
  var dispatcher = manned([0, 0, 6, 6], riffled_twelve)
  dispatcher.pull("DCD")
  for _ in 0..each(0..3) { _ = dispatcher.hump() }
  dispatcher.set_track(3, Track { length: 6, is_open: false })
  dispatcher.start_over()
  dispatcher.set_track(3, Track { length: 6 })
  expect dispatcher.choices().is_empty() and dispatcher.yard.is_gathered()
  expect dispatcher.course.to_hump.is_empty() and dispatcher.par() == 1
}

test "starting over keeps the last train's verdict, and never calls that train back" {
  var dispatcher = manned([0, 0, 6, 6], riffled_twelve)
  dispatcher.follow_hints()
  _ = dispatcher.see_off()
  before = copy dispatcher
  dispatcher.start_over()
  expect dispatcher == before

  dispatcher.receive(train_for([3, 2, 1]))
  dispatcher.pull("CC")
  run(edit dispatcher)
  dispatcher.start_over()
  expect dispatcher.stops() == [3, 2, 1] and dispatcher.scorecard == before.scorecard
  expect dispatcher.causes() == [:arrival, :signaled, :arrival, :arrival]
}

test "a long train that's started over at any moment goes on just as a new arrival does" (
  seed: u32,
) {
  set_time_limit(2m)
  var rng = random.new(seed), dispatcher = long_train(:with_car_to_hump, edit rng)
  if rng.below(2) == 0 { dispatcher.take_box() }
  dispatcher.dabble(edit rng)
  while not dispatcher.choices().is_empty() and rng.below(4) > 0 { _ = dispatcher.hump() }
  if rng.below(2) == 0 { dispatcher.set_track(5, Track { length: rng.below(3) }) }
  dispatcher.start_over()

  var arrival = Dispatcher(dispatcher.wanted)
  if dispatcher.box is not none { arrival.take_box() }
  arrival.receive(dispatcher.yard.manifest)
  expect dispatcher.yard == arrival.yard and dispatcher.course.plan == arrival.course.plan
  var twin = copy rng
  dispatcher.dabble(edit rng)
  arrival.dabble(edit twin)
  dispatcher.follow_hints()
  arrival.follow_hints()
  expect dispatcher.tapestry.latest_train().map(stripe => (stripe.cause, stripe.cars))
    == arrival.tapestry.stripes.map(stripe => (stripe.cause, stripe.cars))
  expect dispatcher.see_off() == arrival.see_off()
}

test "a train that has made no pass gets a new arrival's par, though its old plan was shorter" {
  stops: List<Stop> = [1, 9, 1, 3, 10, 10, 10, 7, 9, 2, 9, 10]
  var dispatcher = manned([0, 0, 5, 7], stops)
  dispatcher.set_track(2, Track { length: 6 })
  expect dispatcher.par() == 2 and manned([0, 0, 6, 7], stops).par() == 3
  dispatcher.start_over()
  expect dispatcher.par() == 3 and dispatcher.causes() == [:arrival]
}
