import random
import ../motion/helpers { meddle, pull, railway_with, run_until }
import ../motion/railway { manned_railway }
import ../rules/helpers as samples { opening_yard, riffled_twelve }
import ../rules/tracks { Track }

test "after any changes, the header foretells the stretches that each pass leaves" (seed: u32) {
  set_time_limit(2m)
  var railway = railway_with(opening_yard, :jumbled), rng = random.new(seed)
  left_to_hump = rng.between(1, 35)
  run_until(edit railway, it => it.dispatcher.course.to_hump.size == left_to_hump)
  for _ in 0..4 { meddle(edit railway, edit rng) }
  for siding in [3, 4] { railway.set_track(siding, Track { length: 20 }) }

  foretold = report(railway)
  doing: Text = if railway.dispatcher.order() is :collect(siding) {
    " cut short: collecting siding {letter(siding)}."
  } else {
    ": over the hump."
  }

  expect foretold.activity == "Pass 1 of {foretold.steps.size - 1}{doing}"
  var counts: List<Int> = [find_stretches(railway.dispatcher.yard.manifest).size]
  while railway.dispatcher.order() != :depart {
    run_until(edit railway, it => not it.dispatcher.yard.is_gathered())
    run_until(edit railway, it => it.dispatcher.yard.is_gathered())
    counts.push(find_stretches(railway.dispatcher.yard.lead).size)
    expect report(railway).steps == foretold.steps and report(railway).steps_done == counts.size
  }

  expect counts == foretold.steps and counts.last() == 1
}

fn finish_pass(edit railway: Railway, letters: Str) {
  pull(edit railway, letters)
  run_until(edit railway, it => not it.dispatcher.yard.is_gathered())
  run_until(edit railway, it => it.dispatcher.yard.is_gathered())
}

// Follows the hints until the train leaves, and returns the verdict on it.
fn see_off(edit railway: Railway) -> Text? {
  count = railway.timetable.count
  while railway.timetable.count == count {
    if railway.dispatcher.hint() is some(siding) { railway.choose(siding) }
    railway.settle(0.05)
    railway.run(0.05)
  }

  railway.dispatcher.scorecard.last.map(verdict)
}

test "the header gives a person's pass and par, and folds away all but the last of many passes" {
  set_time_limit(2m)
  var railway = manned_railway([0, 0, 6, 6], riffled_twelve)
  expect standing(railway.dispatcher) == "No pass yet, par 1"
  useless = each(1, 30, 100)
  for _ in 0..useless { finish_pass(edit railway, "CCCCCCDDDDDD") }
  expect standing(railway.dispatcher) == "After pass {useless}, par 1"
  news = report(railway)
  expect news.steps[news.steps_folded..] == [2, 2, 2, 1][4 - min(useless + 2, 4)..]
  expect news.steps_done == news.steps.size - 1
  expect see_off(edit railway) == "Last train: {useless + 1} passes, over its par of 1"
  expect tallied(railway.dispatcher.scorecard.tally) == "0 under, 0 at, 1 over par"
}

test "the header says when a train is under par, and gives no score to one that arrives sorted" {
  var railway = manned_railway([0, 0, 6, 8], [4, 2, 2, 1, 4, 4, 3, 2, 3, 1, 3, 1])
  railway.timetable.request = :sorted
  finish_pass(edit railway, "DDDCDDCDCCCC")
  finish_pass(edit railway, "CDDCDCDCCDDC")
  expect see_off(edit railway) == "Last train: 2 passes, under its par of 3"
  expect standing(railway.dispatcher) == "No pass needed"
  expect see_off(edit railway) is none and railway.departure?.passes == 0
  expect tallied(railway.dispatcher.scorecard.tally) == "1 under, 0 at, 0 over par"
}

test "the header says that a train is unscored, even once the box is handed back" {
  var railway = manned_railway([0, 12, 12, 12], riffled_twelve)
  pull(edit railway, "CB")
  run_until(edit railway, it => it.dispatcher.order() == :hold)
  expect report(railway).activity == "Pass 1 of 1: waiting at the crest."
  railway.hand_back()
  expect standing(railway.dispatcher) == "Pass 1, par 1"
  run_until(edit railway, it => it.dispatcher.course.to_hump.size == 9)
  expect standing(railway.dispatcher) == "Pass 1, unscored"
  expect see_off(edit railway) == "Last train: 1 pass, unscored"
  expect standing(railway.dispatcher) is none
}

test "the header's counts, pass and par begin again when a train is started over" {
  var railway = manned_railway([0, 0, 6, 6], riffled_twelve)
  finish_pass(edit railway, "CCCCCCDDDDDD")
  run_until(edit railway, it => it.phase is :standing(_))
  before = report(railway)
  expect before.steps == [2, 2, 1] and standing(railway.dispatcher) == "After pass 1, par 1"
  railway.start_over()
  news = report(railway)
  expect news.title == before.title and news.steps == [2, 1] and news.steps_done == 1
  expect standing(railway.dispatcher) == "No pass yet, par 1"
  finish_pass(edit railway, "DCDCDCDCDCDC")
  expect see_off(edit railway) == "Last train: 1 pass, at its par of 1"
  expect tallied(railway.dispatcher.scorecard.tally) == "0 under, 1 at, 0 over par"
}
