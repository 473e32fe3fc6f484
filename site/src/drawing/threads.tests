import ../motion/helpers { railway_with, run_until }

fn meet(a: Vec2, b: Vec2) -> Bool { (a - b).length() < 0.001 }

test "a crossing thread joins its own color in one stripe to the same in the next" {
  var railway = railway_with([4, 4, 4], :jumbled)
  run_until(edit railway, it => it.dispatcher.passes_begun == 2)
  all = threads(railway, 0)
  crossings = all.filter(thread => not thread.is_woven)
  expect crossings.size == 2 * 12
  for thread in crossings {
    own = all.filter(other => other.is_woven and other.color * 0.62 == thread.color)
    expect own.any(other => meet(other.to, thread.from))
      and own.any(other => meet(other.from, thread.to))
  }
}
