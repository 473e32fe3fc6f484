// What moves besides the trains: steam, and a flock of sheep that takes no interest.
import math { tau }
import shading { direction, random, sin, smoothstep, sqrt, srgb, vec2, white }
import ../motion/daytime { Daytime }
import ../motion/map { Pose }
import ../motion/steam { Steam }
import ./palette { iron }
import ./shapes { Shape, disc }
import ./sky { Sky }

const wool = srgb(0xe4dfcf)
const flock_size = 9

pub const pasture = vec2(28, 2.1)
pub const pasture_size = vec2(14, 0.7)

pub fn puffs(steam: Steam, sky: Sky) -> List<Shape> {
  color = white.mix(sky.light, 0.75) * 0.9
  steam.puffs.map(puff => {
    radius = 0.12 + puff.size * sqrt(puff.age)
    disc(puff.at, radius, color, surface: :dome)
      .faded((1 - puff.age).powi(3) * 0.55, blur: radius * 0.35)
  })
}

// The time alone says where each sheep is. It ambles around its own small circle, and stops to
// graze.
pub fn sheep(time: Daytime, sky: Sky) -> List<Shape> {
  var drawn = List<Shape>()
  for k in 0..flock_size {
    // Ten stops take it just three times round, so it can start again after those.
    pace = F32((time.seconds * F64(0.3 + random(k) * 0.3)).floor_mod(10 * tau)) + F32(k) * 2
    around = direction((pace + sin(pace)) * 0.3 + F32(k) * 2.4)
    home = pasture
      + (vec2((F32(k) + random(k + 20) * 0.5) / flock_size, random(k + 40)) - 0.5) * pasture_size
    pose = Pose { at: home + around * 0.4, heading: around.perpendicular() }
    body = Shape { pose, size: vec2(0.42, 0.28), color: wool, corner: 0.14, surface: :dome }
    drawn.extend([body.shadow(0.12, sky), disc(pose.offset(0.23, 0), 0.075, iron), body])
  }

  drawn
}
