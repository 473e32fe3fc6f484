// Something that runs along a route: an engine, or a car that's rolling by itself.
import shading { sign, sqrt }

// `speed` is positive toward the buffer stops.
pub data Mover { along: F32, speed: F32 = 0 }

// Speeds up toward the goal, and brakes just in time to stop there. Returns true once it has.
pub fn Mover.drive_to(edit self, goal: F32, top_speed: F32, power: F32, seconds: F32) -> Bool {
  (way, distance) = (sign(goal - @along), (goal - @along).abs())
  speed = min(@speed * way + power * seconds, min(top_speed, sqrt(2 * power * distance)))
  if speed * seconds >= distance or distance == 0 {
    (@along, @speed) = (goal, 0)
    return true
  }

  @speed = speed * way
  @along += @speed * seconds
  false
}

test "a mover stops at its goal, without passing it or speeding" {
  var mover = Mover { along: 0, speed: each(-3, 0, 3) }, steps = 0
  goal: F32 = each(-20, 20)
  while not mover.drive_to(goal, 5, 4, 0.02) {
    expect mover.speed.abs() <= 5 and mover.along.abs() < 20
    steps += 1
    expect steps < 400
  }

  expect mover == Mover { along: goal }
}
