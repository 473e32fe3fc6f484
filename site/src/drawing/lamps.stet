// The light that falls on the ground: the sky's, less the shadows of clouds, and the lamps' at
// night.
import gpu
import graphics { Frame, Texture }
import shading { Camera2d, Quad, Rgb, Vec2, rgb, saturate, smoothstep, transparent, vec2 }
import ../motion/map { Pose }
import ../motion/railway { Railway }
import ../motion/vehicles { cars_in_sidings, cars_leaving, cars_on_lead, engines }
import ./palette { color_for }
import ./buildings
import ./shapes { Shape, disc }
import ./sky { Sky }

const lamplight = rgb(1, 0.7, 0.34)

// A pool of light.
data Lamp { at: Vec2, radius: F32, color: Rgb }

// Light is smooth, so its texture can be coarse.
pub fn light_map(edit frame: Frame, camera: Camera2d, railway: Railway, sky: Sky) -> Texture {
  (width, height) = (frame.width / 4 + 1, frame.height / 4 + 1)
  frame.render_to_texture(width, height, transparent, (edit pass) => {
    pass.camera = camera
    pass.fill(pixel => sky.light * (1 - cloud_at(pixel.position_2d(), sky) * 0.3))
    pass.draw_quads(
      gpu.Buffer.of(lamps(railway)),
      :add,
      lamp => Quad.square(lamp.at, lamp.radius),
      (pixel, lamp) => {
        nearness = saturate(1 - (pixel.position_2d() - lamp.at).length() / lamp.radius)
        lamp.color.with_alpha(nearness * nearness * sky.night)
      },
    )
  })
}

pub fn cloud_at(at: Vec2, sky: Sky) -> F32 {
  wind = vec2(0.45, 0.12)
  banks = sky.drifting_noise(at * 0.09, wind * 0.09)
  wisps = sky.drifting_noise(at * 0.3, wind * 0.3)
  smoothstep(0.55, 0.75, banks * 0.75 + wisps * 0.25)
}

fn lamps(railway: Railway) -> List<Lamp> {
  var lit = buildings.masts.map(at => Lamp { at, radius: 6, color: lamplight * 1.1 })
  for at in buildings.cottages + [buildings.tower] {
    lit.push(Lamp { at: at + vec2(0, 0.8), radius: 1.7, color: lamplight * 1.5 })
  }

  // Each car casts a little of its color around it.
  for placed in cars_on_lead(railway) + cars_in_sidings(railway) + cars_leaving(railway) {
    lit.push(Lamp { at: placed.pose.at, radius: 1.5, color: color_for(placed.car.stop) * 0.7 })
  }

  for engine in engines(railway) { lit.append(headlight(engine.pose)) }
  lit
}

fn headlight(engine: Pose) -> List<Lamp> {
  List.filled_by(9, k => Lamp {
    at: engine.offset(-1.5 - F32(k) * 0.55, 0),
    radius: 0.6 + F32(k) * 0.2,
    color: rgb(1, 0.9, 0.65) * (2.2 / F32(k + 2)),
  })
}

// The lamps themselves, which are drawn after the dark has fallen on the ground.
pub fn bulbs(railway: Railway, sky: Sky) -> List<Shape> {
  places = buildings.masts + engines(railway).map(engine => engine.pose.offset(-1.3, 0))
  places.flat_map(at => [
    disc(at, 0.3, lamplight).faded(sky.night * 0.45, blur: 0.3),
    disc(at, 0.1, rgb(1, 0.95, 0.8)).faded(sky.night),
  ])
}
