// The permanent way: ballast, sleepers and rails.
import shading { Rgb, Vec2, random, srgb, vec2 }
import ../motion/map { Route }
import ./shapes { Shape, stroke }

const ballast = srgb(0x7d786e)
const timber = srgb(0x40342c)
const steel = srgb(0xc9ccd0)
const sleeper_spacing: F32 = 0.3
const gauge: F32 = 0.38

// The main line runs this far each way, which is past the edge of any window.
const horizon: F32 = 90

// A piece of a route, from one distance along it to another.
data Span { route: Route, from: F32, to: F32 }

// `ends` says how far along its route each siding has been laid.
pub fn shapes(ends: [F32]) -> List<Shape> {
  var spans: List<Span> = [Span { route: :main_line, from: -horizon, to: horizon }]
  spans.push(Span { route: :siding(0), from: 0, to: map.first_switch })
  for siding, end in ends {
    if end > map.first_switch {
      spans.push(Span { route: :siding(siding), from: map.first_switch, to: end })
    }
  }

  // Each layer is finished before the next, so that tracks merge properly at a switch.
  var laid = List<Shape>()
  for span in spans {
    laid.append(span.line(0, 0.98, ballast).map(bed => as_gravel(bed)))
  }

  for span in spans { laid.append(span.sleepers()) }
  for span in spans {
    for side in [-gauge / 2, gauge / 2] { laid.append(span.line(side, 0.045, steel)) }
  }

  laid
}

fn as_gravel(bed: Shape) -> Shape { Shape { ..bed, surface: :gravel, blur: 0.07 } }

// Strokes that follow the span, this far to its right. A straight takes only one.
fn Span.line(self, right: F32, width: F32, color: Rgb) -> List<Shape> {
  steps = max(((@to - @from) / 0.4).to_int_clamped(), 1)
  var strokes = List<Shape>(), start = @route.pose(@from)
  for step in 1..=steps {
    along = @from + (@to - @from) * F32(step) / F32(steps)
    if step < steps and @route.pose(along + 0.4).heading == start.heading { continue }
    end = @route.pose(along)
    strokes.push(stroke(start.offset(0, right), end.offset(0, right), width, color))
    start = end
  }

  strokes
}

fn Span.sleepers(self) -> List<Shape> {
  List.filled_by(max(((@to - @from) / sleeper_spacing).to_int_clamped(), 0), k => Shape {
    pose: @route.pose(@from + (F32(k) + 0.5) * sleeper_spacing),
    size: vec2(0.11, 0.64),
    color: timber * (0.75 + random(k) * 0.6),
  })
}
