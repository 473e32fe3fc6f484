// The steam that the engines puff out, which drifts off on the wind.
import shading { Vec2, direction, random, vec2 }

const wind = vec2(0.7, -0.25)
const puff_seconds: F32 = 2.2

// `age` runs from 0 to 1 over a puff's life.
pub data Puff { at: Vec2, drift: Vec2, size: F32, age: F32 = 0 }

// `due` is how much of the next puff has built up.
pub type Steam { pub readonly puffs: List<Puff> = [], due: F32 = 0, count: Int = 0 }

pub fn Steam.new() -> Steam { Steam {} }

// An engine puffs faster and harder as it speeds up.
pub fn Steam.raise(edit self, chimney: Vec2, speed: F32, seconds: F32) {
  @due += (2.5 + speed.abs() * 1.6) * seconds
  while @due >= 1 {
    (@due, @count) = (@due - 1, @count + 1)
    drift = wind + direction(random(2 * @count) * 6.3) * 0.3
    size = (0.55 + min(speed.abs(), 6) * 0.07) * (0.7 + random(2 * @count + 1) * 0.6)
    @puffs.push(Puff { at: chimney, drift, size })
  }
}

pub fn Steam.drift(edit self, seconds: F32) {
  for edit puff in @puffs {
    puff.at += puff.drift * seconds
    puff.age += seconds / puff_seconds
  }

  @puffs.retain(puff => puff.age < 1)
}

test "steam clears as fast as it's made" {
  var steam = Steam()
  for _ in 0..1000 {
    steam.raise(Vec2.zero(), 17, 0.1)
    steam.drift(0.1)
  }

  expect 50 < steam.puffs.size < 70
}
