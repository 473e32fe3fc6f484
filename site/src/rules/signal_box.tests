import random
import ./cars { train_for }
import ./helpers { long_train, riffled_twelve, run, sidings_named }
import ./scorecard { Tally }

// ## Choosing

test "a train is held until it's chosen for, and each car goes where it was chosen to" {
  var dispatcher = manned([0, 0, 6, 6], riffled_twelve)
  expect dispatcher.order() == :hold and dispatcher.passes_begun == 0
  dispatcher.pull("DCDCDCDCDCDC")
  expect dispatcher.refusal(2) == :all_chosen and dispatcher.hint() is none
  run(edit dispatcher)
  expect dispatcher.order() == :depart and dispatcher.passes_begun == 1
  expect dispatcher.causes() == [:arrival, :signaled]
  expect dispatcher.see_off() == Score { passes: 1, par: 1 }
  expect dispatcher.scorecard.tally == scorecard.Tally { at: 1 }
}

test "a full, absent or closed siding is refused, and a useless pass counts" {
  var dispatcher = manned([0, 0, 6, 6], riffled_twelve)
  dispatcher.set_track(1, Track { length: 9, is_open: false })
  dispatcher.pull("CCCCCC")
  if each(false, true) { run(edit dispatcher) }
  before = copy dispatcher
  for (siding, reason) in [(2, Refusal.full(2)), (0, :absent(0)), (1, :closed(1))] {
    expect dispatcher.refusal(siding) == reason
    dispatcher.choose(siding)
    expect dispatcher == before
  }

  dispatcher.pull("DDDDDD")
  run(edit dispatcher)
  expect dispatcher.stops() == riffled_twelve and dispatcher.passes_begun == 1
  expect dispatcher.causes() == [:arrival, :signaled]
  dispatcher.follow_hints()
  expect dispatcher.see_off() == Score { passes: 2, par: 1 }
  expect dispatcher.scorecard.tally == scorecard.Tally { over: 1 }
}

test "only a choice whose car hasn't gone over is taken back" {
  var dispatcher = manned([0, 0, 6, 6], riffled_twelve)
  dispatcher.pull("DCC")
  expect dispatcher.spare_room(2) == 4 and dispatcher.last_car_for(2)?.stop == 8
  dispatcher.take_back()
  run(edit dispatcher)
  before = copy dispatcher
  dispatcher.take_back()
  expect dispatcher == before and dispatcher.unchosen()[0].stop == 8
  expect dispatcher.spare_room(2) == 5 and dispatcher.last_car_for(2)?.stop == 1
  expect dispatcher.spare_room(3) == 5 and dispatcher.last_car_for(3)?.stop == 7
  expect dispatcher.hint() == 3
}

test "no choice is taken for a train that's sorted, that can't be, or that's being collected" {
  expect manned([4, 4], [1, 2, 3]).refusal(0) == :sorted
  expect manned([4], [2, 1, 3]).refusal(0) == :unsortable
  var dispatcher = manned([4, 4], [2, 1])
  dispatcher.pull("AB")
  for _ in 0..2 { _ = dispatcher.hump() }
  expect dispatcher.refusal(0) == :collecting and dispatcher.unchosen().is_empty()
}

test "choices that are taken back, or handed back, leave the plan just as it was" (seed: u32) {
  set_time_limit(2m)
  var rng = random.new(seed), dispatcher = long_train(:with_car_to_hump, edit rng)
  before = copy dispatcher
  dispatcher.take_box()
  dispatcher.dabble(edit rng)
  if rng.below(2) == 0 {
    while not dispatcher.choices().is_empty() { dispatcher.take_back() }
    expect dispatcher.hint() == before.switch_list().first()
  }

  dispatcher.hand_back()
  expect dispatcher == before
}

test "a closed siding cuts a person's pass short, and the train waits and takes no choice" {
  var dispatcher = manned([0, 0, 6, 6], riffled_twelve)
  dispatcher.pull("DCDC")
  run(edit dispatcher)
  dispatcher.set_track(3, Track { length: 6, is_open: false })
  expect dispatcher.is_cut_short
  run(edit dispatcher)
  expect dispatcher.stops() == [1, 2, 7, 8, 9, 3, 10, 4, 11, 5, 12, 6]
  expect dispatcher.refusal(2) == :unsortable
  dispatcher.set_track(3, Track { length: 6 })
  dispatcher.follow_hints()
  expect dispatcher.see_off() is some(Score { par: none, .. })
  expect dispatcher.scorecard.tally == scorecard.Tally {}
}

// ## Hints, and handing back

test "the planner finishes a pass that a person began in their own way, and sorts the train" {
  var dispatcher = manned([0, 12, 12, 12], riffled_twelve)
  dispatcher.pull("CB")
  run(edit dispatcher)
  dispatcher.pull(each("", "BD"))
  dispatcher.hand_back()
  expect dispatcher.switch_list() == sidings_named("CBCBCBCBCB")
  run(edit dispatcher)
  expect dispatcher.order() == :depart and dispatcher.causes() == [:arrival, :signaled]
  expect dispatcher.see_off() == Score { passes: 1, par: none }
}

test "a car that lost its planned siding gets it back, if a later choice leaves room there" {
  var dispatcher = manned([4, 4], [8, 7, 6, 5, 4, 3, 2, 1])
  expect dispatcher.switch_list() == sidings_named("BABABABA")
  dispatcher.pull("A")
  expect dispatcher.switch_list() == sidings_named("AABABABB")
  run(edit dispatcher)
  dispatcher.pull("B")
  expect dispatcher.switch_list() == sidings_named("BBABABA")
}

test "the hints give what's forecast, and so does the planner if it's handed the box" (seed: u32) {
  set_time_limit(2m)
  var rng = random.new(seed), dispatcher = long_train(:with_car_to_hump, edit rng)
  dispatcher.take_box()
  dispatcher.dabble(edit rng)
  run(edit dispatcher)
  foretold = dispatcher.stretches_to_come()
  var handed = copy dispatcher
  handed.hand_back()
  run(edit handed)
  dispatcher.follow_hints()
  counts = dispatcher.tapestry.stripes.map(stripe => stripe.stretch_count)
  expect counts[counts.size - foretold.size..] == foretold and dispatcher.order() == :depart
  expect handed.tapestry.stripes.map(stripe => stripe.cars)
    == dispatcher.tapestry.stripes.map(stripe => stripe.cars)
}

test "once a person has strayed, a new siding may let the hints sort the train" {
  var dispatcher = manned([0, 0, 12, 12], riffled_twelve)
  dispatcher.pull("C")
  run(edit dispatcher)
  expect dispatcher.course.plan?.size == 1
  if each(false, true) {
    dispatcher.set_track(1, Track { length: 6 })
  } else {
    dispatcher.set_track(0, Track { length: 5 })
    expect dispatcher.course.plan?.size == 1
    dispatcher.set_track(1, Track { length: 1 })
  }

  dispatcher.follow_hints()
  expect dispatcher.order() == :depart and dispatcher.passes_begun == 1
}

// ## Par

test "a person can beat par, and a train that's already in order has no score" {
  var dispatcher = manned([0, 0, 6, 8], [4, 2, 2, 1, 4, 4, 3, 2, 3, 1, 3, 1])
  expect dispatcher.par() == 3
  dispatcher.pull("DDDCDDCDCCCC")
  expect dispatcher.par() == 3 and dispatcher.stretches_to_come().size == 2
  run(edit dispatcher)
  expect dispatcher.stops() == [1, 3, 3, 1, 3, 1, 4, 2, 2, 4, 4, 2]
  dispatcher.pull("CDDCDCDCCDDC")
  run(edit dispatcher)
  expect dispatcher.see_off() == Score { passes: 2, par: 3 }
  dispatcher.receive(train_for([1, 2, 3]))
  expect dispatcher.see_off() is none and dispatcher.scorecard.tally == scorecard.Tally { under: 1 }
}

test "par follows the plan until a person's first car, and counts the passes before it" {
  var dispatcher = manned([9, 9], [9, 8, 7, 6, 5, 4, 3, 2, 1])
  dispatcher.pull("AAA")
  expect dispatcher.par() == 4
  dispatcher.set_track(2, Track { length: 9 })
  expect dispatcher.par() == 2
  dispatcher.hand_back()
  for _ in 0..9 { _ = dispatcher.hump() }
  dispatcher.take_box()
  dispatcher.follow_hints()
  expect dispatcher.see_off() == Score { passes: 2, par: 2 }
}

test "a train is unscored by a move, by a change that stands, or by a car that the planner sends" {
  var dispatcher = manned([0, 0, 6, 6], riffled_twelve)
  dispatcher.pull("D")
  run(edit dispatcher)
  match each(0..5) {
    0 => dispatcher.move_cars([(0, 1)])
    1 => dispatcher.set_track(7, Track { length: 1, is_open: each(false, true) })
    2 => for length in [5, 7] { dispatcher.set_track(3, Track { length }) }
    3 => for length in [7, 6] {
      dispatcher.set_track(3, Track { length })
      dispatcher.confirm_changes()
    }
    else => {
      dispatcher.hand_back()
      _ = dispatcher.hump()
      dispatcher.take_box()
    }
  }

  expect dispatcher.par() is none
  dispatcher.follow_hints()
  expect dispatcher.see_off() == Score { passes: 1, par: none }
  expect dispatcher.scorecard.tally == scorecard.Tally {}
}

test "but not by a change that's undone while paused, or by handing back for a moment" {
  var dispatcher = manned([0, 0, 6, 6], riffled_twelve)
  dispatcher.pull("DCDC")
  run(edit dispatcher)
  for is_open in [false, true] { dispatcher.set_track(3, Track { length: 6, is_open }) }
  for length in [4, 0] { dispatcher.set_track(7, Track { length, is_open: false }) }
  dispatcher.hand_back()
  dispatcher.take_box()
  dispatcher.follow_hints()
  expect dispatcher.see_off() == Score { passes: 1, par: 1 }
}

test "following every hint takes just what the planner would have, which is par" (seed: u32) {
  set_time_limit(2m)
  var rng = random.new(seed), dispatcher = long_train(:with_car_to_hump, edit rng)
  var alone = copy dispatcher
  run(edit alone)
  dispatcher.take_box()
  while dispatcher.order() != :depart {
    for _ in 0..rng.between(1, 20) { dispatcher.choose(dispatcher.hint() else 0) }
    if rng.below(3) == 0 {
      dispatcher.choose(rng.between(2, 5))
      dispatcher.take_back()
    }

    run(edit dispatcher)
  }

  expect dispatcher.tapestry.stripes.map(it => it.cars) == alone.tapestry.stripes.map(it => it.cars)
  expect dispatcher.see_off() == Score { passes: alone.passes_begun, par: alone.passes_begun }
}
