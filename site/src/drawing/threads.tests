import random
import ../motion/helpers { meddle, railway_with, run_until }
import ../rules/helpers as samples { opening_yard }

fn meet(a: Vec2, b: Vec2) -> Bool { (a - b).length() < 0.001 }

test "a crossing thread joins its own color in one stripe to the same in the next" {
  var railway = railway_with([4, 4, 4], :jumbled)
  run_until(edit railway, it => it.dispatcher.passes_begun == 2)
  all = threads(railway, 0)
  crossings = all.filter(thread => not thread.is_woven)
  expect crossings.size == 2 * 12
  for thread in crossings {
    own = all.filter(other => other.is_woven and other.color * 0.62 == thread.color)
    expect own.any(other => meet(other.to, thread.from))
      and own.any(other => meet(other.from, thread.to))
  }
}

// The colors of one stripe, from the top of the cloth to the bottom.
fn colors_of(railway: Railway, number: Int) -> List<Rgb> {
  threads(railway, 0)
    .filter(thread => thread.is_woven and thread.from.x == stripe_left(number, railway.loom))
    .sorted_by(thread => thread.from.y.to_int_clamped())
    .map(thread => thread.color)
}

test "the stripe on the loom is the train that comes back, after changes in mid-pass" (seed: u32) {
  set_time_limit(2m)
  var railway = railway_with(opening_yard, :jumbled), rng = random.new(seed)
  run_until(edit railway, it => it.dispatcher.passes_begun == 1)
  for left_to_hump in [30, 18, 5, 0] {
    // A pass that's been cut short has none left.
    run_until(edit railway, it => it.dispatcher.course.to_hump.size <= left_to_hump)
    for _ in 0..2 { meddle(edit railway, edit rng) }
  }

  // A hand can reach some of the cars again before the last siding is collected.
  run_until(edit railway, it => it.cars_in_reach().size > 1 or it.dispatcher.yard.is_gathered())
  if not railway.dispatcher.yard.is_gathered() { meddle(edit railway, edit rng) }
  on_loom = colors_of(railway, 1)
  run_until(edit railway, it => it.dispatcher.yard.is_gathered())
  expect on_loom == railway.dispatcher.yard.lead.map(car => color_for(car.stop))
  expect colors_of(railway, 1) == on_loom
  expect threads(railway, 0).count(thread => thread.is_woven) == 2 * 36
}
