// The stops' colors run through a rainbow, so that a sorted train is one.
import shading { Rgb, srgb }
import ../rules/cars { Stop, stop_count }

const rainbow: List<Rgb> = [
  srgb(0xf0484a), srgb(0xf98a3a), srgb(0xfdd23e), srgb(0xa5de48), srgb(0x36cf8e),
  srgb(0x35c8e0), srgb(0x4f92f7), srgb(0xa07cf7), srgb(0xf58ae0),
]

pub const ink = srgb(0x14121c)
pub const cream = srgb(0xf6ecd2)
pub const brass = srgb(0xe6b450)
pub const signal_red = srgb(0xc23a2e)
pub const iron = srgb(0x26262c)

pub fn color_for(stop: Stop) -> Rgb {
  (scaled, steps) = ((stop - 1) * (rainbow.size - 1), stop_count - 1)
  band = min(scaled / steps, rainbow.size - 2)
  rainbow[band].mix(rainbow[band + 1], F32(scaled - band * steps) / F32(steps))
}

expect color_for(1) == rainbow[0]
