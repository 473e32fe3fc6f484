import ./ground
import ./lamps
import ./life

type Drifter = sun | sheep | stream | clouds

// Some numbers that say how it looks at this time.
fn look_at(drifter: Drifter, time: Daytime) -> List<F32> {
  sky = Sky(time, 0.04)
  match drifter {
    :sun => [sky.shadow.x]
    :sheep => life.sheep(time, sky).flat_map(shape => [shape.pose.at.x, shape.pose.at.y])
    :stream => List.filled_by(300, k => ground.color_at(vec2(F32(10 + k), 16.6), sky).b)

    // These are far apart, so that about as many are under a cloud at any time.
    :clouds => List.filled_by(100, k => lamps.cloud_at(vec2(F32(k % 10), F32(k / 10)) * 40, sky))
  }
}

fn change(from: [F32], to: [F32]) -> List<F32> { List.filled_by(to.size, k => to[k] - from[k]) }

fn amount(changes: [F32]) -> F64 { changes.sum(it => F64(it.abs())) }

// How far it moves in a frame, and how much that differs in the next, added up over five minutes.
fn pace_and_jitter(drifter: Drifter, take time: Daytime, frame: F32) -> (F64, F64) {
  var pace = 0.0, jitter = 0.0
  for _ in 0..30 {
    looks = List.filled_by(3, _ => {
      time.advance(frame)
      look_at(drifter, time)
    })

    (first, second) = (change(looks[0], looks[1]), change(looks[1], looks[2]))
    pace += amount(first)
    jitter += amount(change(first, second))
    time.advance(10)
  }

  (pace, jitter)
}

fn expect_first_days_motion(drifter: Drifter, time: Daytime, frame: F32) {
  (first_pace, _) = pace_and_jitter(drifter, Daytime {}, frame)
  (pace, jitter) = pace_and_jitter(drifter, time, frame)
  expect 0.7 < pace / first_pace < 1.4 and jitter < pace * 0.1
}

fn run_for(seconds: Int, frame_rate: Int, edit time: Daytime) {
  frame = 1 / F32(frame_rate)
  for _ in 0..seconds * frame_rate { time.advance(frame) }
}

test "after 30 days of frames, a minute moves the sun as far as at first, and the rest is smooth" {
  set_time_limit(2m)
  frame_rate = each(60, 144)
  var fresh = Daytime {}, aged = Daytime {}
  run_for(30 * 24 * 3600, frame_rate, edit aged)
  for _ in 0..5 {
    expect amount(change(look_at(:sun, fresh), look_at(:sun, aged))) < 0.005
    run_for(60, frame_rate, edit fresh)
    run_for(60, frame_rate, edit aged)
  }

  for drifter in Drifter.all { expect_first_days_motion(drifter, aged, 1 / F32(frame_rate)) }
}

test "at any age up to ten years, all that drifts has its first day's pace, and no jitter" (
  age: u32,
  drifter: Drifter,
) {
  set_time_limit(2m)
  var time = Daytime {}
  time.advance(F32(age % (3650 * 24 * 3600)))
  for frame_rate in [F32(60), 144] { expect_first_days_motion(drifter, time, 1 / frame_rate) }
}

test "nothing that drifts jumps from one frame to the next, in over half an hour" {
  set_time_limit(2m)
  drifter = each(Drifter.all)
  var time = Daytime {}, last = look_at(drifter, time), most = 0.0
  for frame in 0..20_000 {
    time.advance(0.1)
    look = look_at(drifter, time)
    moved = amount(change(last, look))
    if frame < 2000 { most = max(most, moved) } else { expect moved < most * 2.5 }
    last = look
  }
}
