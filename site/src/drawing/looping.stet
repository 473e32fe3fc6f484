// A GPU's numbers have about seven digits, so a pattern that moves on for ever has to repeat.
import math { pi }
import shading { Vec2, direction, noise, smoothstep, vec2 }

// The noise at `start + way * progress`, which comes back to where it began at the end of a period.
// In the last tenth, it blends into the noise that leads up to the start.
pub fn looped_noise(start: Vec2, way: Vec2, progress: F32, period: F32) -> F32 {
  (ending, share) = (noise(start + way * progress), smoothstep(period * 0.9, period, progress))
  if share == 0 { return ending }

  // A plain mix of two noises would have less contrast than either.
  both = vec2(ending, noise(start + way * (progress - period))) - 0.5
  0.5 + both.dot(direction(share * F32(pi) / 2))
}
