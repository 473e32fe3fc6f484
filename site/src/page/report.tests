import random
import ../motion/helpers { meddle, railway_with, run_until }
import ../rules/tracks { Track }

test "after any changes, the header foretells the stretches that each pass leaves" (seed: u32) {
  set_time_limit(2m)
  var railway = railway_with([0, 0, 11, 16, 13, 9], :jumbled), rng = random.new(seed)
  left_to_hump = rng.between(1, 35)
  run_until(edit railway, it => it.dispatcher.to_hump.size == left_to_hump)
  for _ in 0..4 { meddle(edit railway, edit rng) }
  for siding in [3, 4] { railway.set_track(siding, Track { length: 20 }) }

  foretold = report(railway)
  doing: Text = if railway.dispatcher.order() is :collect(siding) {
    " cut short: collecting siding {letter(siding)}."
  } else {
    ": over the hump."
  }

  expect foretold.activity == "Pass 1 of {foretold.steps.size - 1}{doing}"
  var counts: List<Int> = [find_stretches(railway.dispatcher.yard.manifest).size]
  while railway.dispatcher.order() != :depart {
    run_until(edit railway, it => not it.dispatcher.yard.is_gathered())
    run_until(edit railway, it => it.dispatcher.yard.is_gathered())
    counts.push(find_stretches(railway.dispatcher.yard.lead).size)
    expect report(railway).steps == foretold.steps and report(railway).steps_done == counts.size
  }

  expect counts == foretold.steps and counts.last() == 1
}
