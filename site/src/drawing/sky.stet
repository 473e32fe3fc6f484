// The conditions that every shader draws by.
import math { tau }
import shading { Rgb, Vec2, cos, exp, rgb, sin, smoothstep, vec2, white }
import ../motion/daytime { Daytime }
import ./looping { looped_noise }

const day_seconds: F32 = 300

// A shader's time starts again after this long, so that it never grows coarse.
const loop_seconds: F32 = 3 * day_seconds

const moonlight = rgb(0.1, 0.15, 0.36)
const sunset = rgb(1, 0.74, 0.56)

// `shadow` is where the shadow of something 1 high falls, and `pixel` is a pixel's size. `night`
// runs from 0 to 1. `time` is private, since whatever goes by it has to repeat when it does.
pub type Sky { time: F32, pub shadow: Vec2, pub light: Rgb, pub night: F32, pub pixel: F32 }

// Time begins in the morning. The nights are short, as they are in summer.
pub fn Sky.new(daytime: Daytime, pixel: F32) -> Sky {
  time = F32(daytime.seconds.floor_mod(F64(loop_seconds)))
  turn = (time / day_seconds - 0.1) * F32(tau)
  sun_height = cos(turn) + 0.45
  night = smoothstep(0.15, -0.3, sun_height)
  light = white.mix(sunset, smoothstep(0.8, 0.1, sun_height)).mix(moonlight, night)
  Sky { time, shadow: vec2(-sin(turn) * 0.75, 0.6), light, night, pixel }
}

// Noise that drifts this far in a second.
pub fn Sky.drifting_noise(self, at: Vec2, velocity: Vec2) -> F32 {
  looped_noise(at, velocity * -1, @time, loop_seconds)
}

// How brightly a surface is lit, if it leans this way. It's 1 for a level one.
pub fn Sky.light_on(self, lean: Vec2) -> F32 { max(1 - lean.dot(@shadow) * 0.9, 0.25) }

// How much of a pixel a shape covers, if its edge is this far away. That's negative inside it.
pub fn Sky.coverage(self, distance: F32, blur: F32 = 0) -> F32 {
  edge = @pixel * 0.7 + blur
  smoothstep(edge, -edge, distance)
}

expect [0, 180, 300].map(at => Sky(Daytime { seconds: F64(at) }, 1).night) == [0, 1, 0]
