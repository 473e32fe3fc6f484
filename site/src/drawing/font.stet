// Stencilled figures for the cars, and letters for the sidings.
import graphics { Sampler, Texture, create_texture }
import shading { Vec2, gray, modulo, saturate, vec2 }

// Each glyph is one line through points on a grid that's 4 wide and 6 high. A point is two digits.
const outlines: List<Text> = [
  "10 30 41 45 36 16 05 01 10",
  "11 20 26",
  "01 10 30 41 42 06 46",
  "00 40 22 32 43 45 36 16 05",
  "36 30 04 44",
  "40 00 02 32 43 45 36 06",
  "30 20 02 05 16 36 45 44 33 03",
  "00 40 16",
  "13 02 01 10 30 41 42 33 13 04 05 16 36 45 44 33",
  "16 26 44 41 30 10 01 02 13 43",
  "06 20 46 34 14",
  "03 33 44 45 36 06 00 30 41 42 33",
  "41 30 10 01 05 16 36 45",
  "00 20 42 44 26 06 00",
  "40 00 03 33 03 06 46",
  "40 00 03 33 03 06",
  "41 30 10 01 05 16 36 45 43 23",
  "00 06 03 43 40 46",
]

pub const first_letter = 10

// A glyph's cell in the texture has a margin around the grid.
const margin: F32 = 2
const cell_width = 8
const cell_height = 10
const texels_per_unit = 5
pub const cell = vec2(cell_width, cell_height)
const atlas_size = vec2(cell.x * F32(outlines.size), cell.y)

// The texture holds nearness to the lines in place of ink, so that glyphs are sharp at any size.
pub fn new() -> Texture {
  glyphs = outlines.map(points_of)
  columns = glyphs.size * cell_width * texels_per_unit
  pixels = List.filled_by(columns * cell_height * texels_per_unit, k => {
    at = (vec2(F32(k % columns), F32(k / columns)) + 0.5) / texels_per_unit
    points = glyphs[k % columns / (cell_width * texels_per_unit)]
    distance = distance_to_line(vec2(modulo(at.x, cell.x), at.y) - margin, points)
    gray(saturate(1 - distance / margin)).opaque().to_bytes()
  })

  create_texture(pixels, columns, sampler: Sampler { repeats: false, srgb: false, mipmaps: false })
}

fn points_of(outline: Text) -> List<Vec2> {
  outline.words().list().map(point => vec2(F32(point[0] - '0'), F32(point[1] - '0')))
}

fn distance_to_line(at: Vec2, points: [Vec2]) -> F32 {
  var nearest = margin
  for k in 1..points.size {
    (from, to) = (points[k - 1], points[k])
    along = saturate((at - from).dot(to - from) / (to - from).length_squared())
    nearest = min(nearest, (at - from.mix(to, along)).length())
  }

  nearest
}

// How far a point is outside a glyph's ink. Both are in the grid's units, from the glyph's middle.
pub fn distance_to_ink(atlas: Texture, glyph: u8, at: Vec2) -> F32 {
  in_cell = (at + cell / 2).max(Vec2.zero()).min(cell)
  nearness = atlas.sample((in_cell + vec2(F32(glyph) * cell.x, 0)) / atlas_size).r
  (1 - nearness) * margin - 0.62
}
