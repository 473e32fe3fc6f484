// The conditions that every shader draws by.
import shading { Vec2, smoothstep, vec2 }

// `shadow` is where the shadow of something 1 high falls, and `pixel` is a pixel's size.
pub data Sky { time: F32, shadow: Vec2, pixel: F32 }

pub fn Sky.new(time: F32, pixel: F32) -> Sky { Sky { time, shadow: vec2(0.45, 0.6), pixel } }

// How brightly a surface is lit, if it leans this way. It's 1 for a level one.
pub fn Sky.light_on(self, lean: Vec2) -> F32 { max(1 - lean.dot(@shadow) * 0.9, 0.25) }

// How much of a pixel a shape covers, if its edge is this far away. That's negative inside it.
pub fn Sky.coverage(self, distance: F32, blur: F32 = 0) -> F32 {
  edge = @pixel * 0.7 + blur
  smoothstep(edge, -edge, distance)
}
