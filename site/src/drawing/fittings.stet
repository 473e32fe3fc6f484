// What belongs to each siding: its buffer stop, its gate, and the controls at its end.
import shading { Rgb, Vec2, srgb, vec2 }
import ../motion/map { Route }
import ../motion/railway { Railway }
import ../motion/targets { Target, knob_place, lamp_place, shown_length, shows_plus }
import ../rules/tracks { SidingId, longest_siding, siding_count }
import ./font
import ./palette { brass, cream, ink, iron, signal_red }
import ./shapes { Shape, disc, glyph, number, stroke, upright }
import ./sky { Sky }

const signal_green = srgb(0x5fd38a)
const signal_amber = srgb(0xffb030)

// These are part of the ground, and lie under the trains.
pub fn trackside(railway: Railway, sky: Sky) -> List<Shape> {
  var drawn = List<Shape>()
  for spur in railway.spurs {
    drawn.append(survey_pegs(spur.id, spur.length()))
    if spur.end <= map.first_switch { continue }
    is_shut = not railway.dispatcher.yard.sidings[spur.id].track.is_open
      and not railway.is_working_in(spur.id)
    if is_shut and spur.length() > 0 { drawn.append(gate(spur.id, spur.end, sky)) }
    drawn.append(buffer_stop(spur.id, spur.end, sky))
  }

  drawn
}

// A peg marks each car's length of the ground where track could still be laid.
fn survey_pegs(siding: SidingId, laid: F32) -> List<Shape> {
  var pegs = List<Shape>()
  for depth in 1..=longest_siding {
    if F32(depth) > laid + 0.5 {
      pegs.push(disc(map.siding_place(siding, F32(depth)), 0.05, cream).faded(0.3))
    }
  }

  pegs
}

fn buffer_stop(siding: SidingId, end: F32, sky: Sky) -> List<Shape> {
  pose = Route.siding(siding).pose(end + 0.1)
  beam = Shape { pose, size: vec2(0.2, 0.8), color: signal_red, corner: 0.04 }
  [beam.shadow(0.2, sky), beam, Shape { pose, size: vec2(0.2, 0.24), color: cream }]
}

// A closed siding is barred by a striped pole, and lies in shade.
fn gate(siding: SidingId, end: F32, sky: Sky) -> List<Shape> {
  at = map.siding_place(siding, 0)
  pole = Shape { pose: upright(at), size: vec2(0.2, 1.05), color: cream, corner: 0.08 }
  shade = stroke(at + vec2(0.45, 0), Route.siding(siding).pose(end - 0.2).at, 0.9, ink)
    .faded(0.6, blur: 0.05)
  stripes = List.filled_by(3, k => Shape {
    pose: upright(at + vec2(0, F32(k - 1) * 0.36)),
    size: vec2(0.2, 0.19),
    color: signal_red,
  })

  [shade, pole.shadow(0.3, sky), pole] + stripes
}

pub fn controls(railway: Railway, pointed_at: Target?) -> List<Shape> {
  var drawn = List<Shape>()
  for siding in 0..siding_count {
    (knob, lamp) = (knob_place(railway, siding), lamp_place(railway, siding))
    (length, is_knob_lit) = (shown_length(railway, siding), pointed_at == :knob(siding))
    if shows_plus(railway, siding) {
      drawn.append(button(knob, iron * 3, is_knob_lit) + plus_sign(knob))
      continue
    }

    wanted = F32(railway.dispatcher.wanted[siding].length)
    if wanted + 0.5 < length { drawn.append(marker(map.siding_place(siding, wanted))) }
    drawn.append(button(knob, brass, is_knob_lit) + [disc(knob, 0.33, ink)])
    drawn.append(number(length.round().to_int_clamped(), knob, 0.24, cream))
    drawn.append(button(lamp, lamp_color(railway, siding), pointed_at == :lamp(siding)))
    drawn.push(glyph(font.first_letter + siding, lamp, 0.34, ink))
  }

  drawn
}

// A pair of posts shows where a siding will end, once its cars have left.
fn marker(at: Vec2) -> List<Shape> {
  [vec2(0, -1), vec2(0, 1)].map(
    side => stroke(at + side * 0.38, at + side * 0.56, 0.14, signal_amber)
  )
}

// Amber is for a siding that will close once its cars have left.
fn lamp_color(railway: Railway, siding: SidingId) -> Rgb {
  if railway.dispatcher.wanted[siding].is_open { return signal_green }
  if railway.dispatcher.yard.sidings[siding].track.is_open {
    signal_amber
  } else {
    signal_red * 1.6
  }
}

fn button(at: Vec2, color: Rgb, is_lit: Bool) -> List<Shape> {
  rim = if is_lit { disc(at, 0.52, cream) } else { disc(at, 0.46, ink).faded(0.85) }
  [rim, disc(at, 0.4, color)]
}

fn plus_sign(at: Vec2) -> List<Shape> {
  [vec2(0.18, 0), vec2(0, 0.18)].map(arm => stroke(at - arm, at + arm, 0.08, cream))
}
