// The meadow that the yard is built on, with its hump and its stream.
import shading { Rgb, Vec2, noise, sin, smoothstep, srgb, vec2 }
import ../motion/map
import ./shapes { distance_to_box }
import ./sky { Sky }

const grass = srgb(0x4d6b45)
const dry_grass = srgb(0x6f7d4b)
const cinders = srgb(0x5b5a50)
const sand = srgb(0x9a9270)
const shallows = srgb(0x5a8f94)
const deep_water = srgb(0x2c5670)

pub fn color_at(at: Vec2, sky: Sky) -> Rgb {
  (patches, tufts) = (noise(at * 0.17) * 0.7 + noise(at * 0.7) * 0.3, tufts_at(at))
  height = map.height_at(at)
  meadow = grass.mix(dry_grass, smoothstep(0.35, 0.8, patches) * 0.7 + height * 0.6)
  ragged = (patches - 0.5) * 1.2 + (tufts - 0.5) * 0.35
  land = meadow.mix(cinders, smoothstep(0.5, -0.5, distance_to_fan(at) + ragged) * 0.75)
  with_stream(land * ((0.88 + tufts * 0.24) * hillside_light(at, height, sky)), at, patches, sky)
}

// Turning the noise hides its grid, and turning by a long vector also makes it finer.
fn tufts_at(at: Vec2) -> F32 {
  noise(at.rotate(vec2(5, 3))) * 0.5 + noise(at.rotate(vec2(9, -16))) * 0.5
}

// The hump is shaded by its slope, and ringed with contours as it would be on a map.
fn hillside_light(at: Vec2, height: F32, sky: Sky) -> F32 {
  downhill =
    vec2(height - map.height_at(at + vec2(0.1, 0)), height - map.height_at(at + vec2(0, 0.1)))
  contour = smoothstep(0.9, 1, sin(height * 37)) * smoothstep(0.05, 0.2, height)
  sky.light_on(downhill * 42) * (1 + height * 0.5 - contour * 0.2)
}

// How far a point is outside the cindered ground that the sidings lie on.
pub fn distance_to_fan(at: Vec2) -> F32 {
  from_axis = (at.y - map.crest_place.y).abs()
  slant = (from_axis - (at.x - 10.4) * 0.48) * 0.9
  max(slant, distance_to_box(at - vec2(20, map.crest_place.y), vec2(26.4, 5.5), 1.5))
}

// The stream comes down to the left of the loop, and bends away below the fan.
pub fn distance_to_stream(at: Vec2) -> F32 {
  bend = distance_to_box(at - vec2(200, -183.4), vec2(201.6, 200), 11)
  (bend + sin(at.x * 0.31 + at.y * 0.43) * 0.55 + sin(at.x * 0.11 + 1) * 0.4).abs() - 0.85
}

fn with_stream(land: Rgb, at: Vec2, patches: F32, sky: Sky) -> Rgb {
  shore = distance_to_stream(at) + (patches - 0.5) * 0.7
  if shore > 0.4 { return land }
  ripples = sky.drifting_noise(at * vec2(2.2, 4), vec2(0.5, 0.3))
    * sky.drifting_noise(at * 3.1, vec2(-0.2, 0.4))
  water = shallows.mix(deep_water, smoothstep(0, -0.7, shore))
    * (0.9 + smoothstep(0.4, 0.7, ripples) * 0.6)
  land.mix(sand, smoothstep(0.3, 0, shore) * 0.6).mix(water, sky.coverage(shore, blur: 0.03))
}
