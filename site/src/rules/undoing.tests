import random
import ./helpers { long_train, riffled_twelve, run, sidings_named }
import ./tracks { longest_siding }

// ## With the planner

test "a pass goes on if its sidings are closed and opened again while the trains stand still" {
  var dispatcher = partway(6, 4)
  for siding in each([2, 3, 2, 3], [2, 3, 3, 2]) { dispatcher.toggle(siding) }
  expect not dispatcher.is_cut_short
  expect dispatcher.finish() == riffled_twelve.sorted() and dispatcher.passes_begun == 1
}

test "so it does if a drag goes back too far, or another change stands, or a car is moved" {
  var dispatcher = partway(6, 4)
  dispatcher.set_track(3, Track { length: 3 })
  dispatcher.set_track(7, Track { length: each(0, 1) })
  if each(false, true) { dispatcher.move_cars([(0, 1)]) }
  dispatcher.set_track(3, Track { length: each(6, 8) })
  expect dispatcher.finish() == riffled_twelve.sorted() and dispatcher.passes_begun == 1
}

test "a pass stays cut short once the trains have moved, or if nothing is undone" {
  var dispatcher = partway(6, 4)
  dispatcher.toggle(3)
  dispatcher.set_track(4, Track { length: 12 })
  expect dispatcher.is_cut_short
  dispatcher.confirm_changes()
  dispatcher.toggle(3)
  expect dispatcher.finish_pass() == [1, 2, 7, 8, 9, 3, 10, 4, 11, 5, 12, 6]
}

fn random_track(edit rng: random.Rng) -> Track {
  Track { length: rng.between(0, longest_siding), is_open: rng.below(3) > 0 }
}

fn Dispatcher.is_as_quick_as(self, other: Dispatcher) -> Bool {
  plan = other.course.plan else return true
  @course.plan is some(own) and own.size <= plan.size
}

test "changes that are all undone, in any order, cost no pass" (seed: u32) {
  set_time_limit(2m)
  var rng = random.new(seed), dispatcher = long_train(:anywhere, edit rng)
  for _ in 0..rng.below(3) {
    dispatcher.set_track(rng.below(siding_count), random_track(edit rng))
  }

  before = copy dispatcher
  var changed = List<SidingId>.filled_by(rng.between(1, 6), _ => rng.between(1, 5))
  for siding in changed { dispatcher.set_track(siding, random_track(edit rng)) }
  rng.shuffle(edit changed)
  for siding in changed { dispatcher.set_track(siding, before.wanted[siding]) }
  expect dispatcher.is_as_quick_as(before)
  if before.is_as_quick_as(dispatcher) and not before.is_cut_short {
    expect dispatcher.course.to_hump == before.course.to_hump
  }
}

test "nor does one that's undone after another change, or a move by hand, which stands" (
  seed: u32,
) {
  set_time_limit(2m)
  var rng = random.new(seed), dispatcher = long_train(:anywhere, edit rng)
  for _ in 0..rng.below(3) {
    dispatcher.set_track(rng.below(siding_count), random_track(edit rng))
  }

  var without = copy dispatcher
  siding = rng.between(2, 5)
  dispatcher.set_track(siding, random_track(edit rng))
  size = dispatcher.yard.lead.size
  if size > 0 and rng.below(2) == 0 {
    moves: List<(Size, Size)> = [(rng.below(size), rng.below(size))]
    dispatcher.move_cars(moves)
    without.move_cars(moves)
  } else {
    (other, track) = ((siding + rng.between(1, 7)) % siding_count, random_track(edit rng))
    dispatcher.set_track(other, track)
    without.set_track(other, track)
  }

  dispatcher.set_track(siding, without.wanted[siding])
  expect dispatcher.is_as_quick_as(without)
}

// ## With the signal box

test "a shorter siding drops choices, undoing that brings them back, and a move clears them" {
  var dispatcher = manned([0, 0, 12, 12], riffled_twelve)
  dispatcher.pull("DCDCDC")
  for (length, kept) in [(2, "DCDC"), (0, ""), (1, "DC"), (12, "DCDCDC")] {
    dispatcher.set_track(3, Track { length })
    expect dispatcher.choices() == sidings_named(kept)
  }

  dispatcher.move_cars([(11, 10)])
  expect dispatcher.choices().is_empty() and dispatcher.order() == :hold
}

test "dropped choices are gone once the trains move, or a person chooses, takes back or moves" {
  var dispatcher = manned([0, 0, 12, 12], riffled_twelve)
  dispatcher.pull("DCDCDC")
  dispatcher.set_track(3, Track { length: 2 })
  match each(0..6) {
    0 => dispatcher.confirm_changes()
    1 => dispatcher.pull("C")
    2 => dispatcher.take_back()
    3 => dispatcher.move_cars([(11, 10)])
    4 => _ = dispatcher.hump()
    else => {
      dispatcher.hand_back()
      dispatcher.take_box()
    }
  }

  before = dispatcher.choices()
  dispatcher.set_track(3, Track { length: 12 })
  expect dispatcher.choices() == before and before.size < 6
}

test "undoing brings back a pass and its choices, even where cutting it short would save a pass" {
  var dispatcher = manned([3, 3, 3], [2, 1, 3, 4, 5, 6, 7])
  dispatcher.pull("BA")
  run(edit dispatcher)
  dispatcher.pull("CA")
  dispatcher.set_track(2, Track {})
  expect dispatcher.is_cut_short
    and dispatcher.course.plan == some([])
    and dispatcher.choices().is_empty()
  dispatcher.choose(0)
  dispatcher.take_back()
  dispatcher.set_track(2, Track { length: 3 })
  expect not dispatcher.is_cut_short and dispatcher.choices() == sidings_named("CA")
}

test "a change that's undone costs a person no pass, and nor does more room" (seed: u32) {
  set_time_limit(2m)
  var rng = random.new(seed), dispatcher = long_train(:with_car_to_hump, edit rng)
  dispatcher.take_box()
  dispatcher.dabble(edit rng)
  for _ in 0..rng.below(2) * dispatcher.choices().size / 2 { _ = dispatcher.hump() }
  for _ in 0..rng.below(2) * rng.below(36) { dispatcher.choose(dispatcher.hint() else 0) }
  before = copy dispatcher
  siding = rng.between(2, 5)
  length = before.wanted[siding].length
  if rng.below(3) > 0 {
    dispatcher.set_track(siding, Track { length: rng.between(0, 22) })
  }

  dispatcher.set_track(siding, Track { length: length + rng.below(2) })
  expect dispatcher.choices() == before.choices()
  expect dispatcher.course.plan is some(plan)
    and before.course.plan is some(kept)
    and plan.size <= kept.size
}

test "hinted choices are still on the plan after a change that doesn't shorten it" {
  set_time_limit(2m)
  var rng = random.new(each(0..20)), dispatcher = long_train(:with_car_to_hump, edit rng)
  dispatcher.take_box()
  for _ in 0..5 { dispatcher.choose(dispatcher.hint() else 0) }
  before = copy dispatcher
  for is_open in [false, true] { dispatcher.set_track(3, Track { length: 16, is_open }) }
  dispatcher.take_back()
  dispatcher.hand_back()
  expect dispatcher.switch_list() == before.switch_list()
    and dispatcher.course.plan?.size == before.course.plan?.size
}
