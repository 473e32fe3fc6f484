// The tapestry's threads. Each car is one, which runs through its train's stripes, and crosses over
// between them to the place that a pass has given it.
import graphics { Fragment }
import math { tau }
import shading { Quad, Rgb, Rgba, Vec2, saturate, sin, smoothstep, sqrt, vec2 }
import ../motion/loom { Loom }
import ../motion/map
import ../motion/railway { Railway }
import ../rules/cars { Car }
import ../rules/tapestry { Stripe }
import ./palette { color_for }

// The cloth has its own units, in which a thread of the longest train is 1 thick.
pub const stripe_pitch: F32 = 22
pub const stripe_width: F32 = 8
pub const top_row: F32 = 4
pub const row_span: F32 = 36

// The plain cloth's pattern repeats after this many stripes.
pub const repeat_stripes = 68

// A sorted stripe runs on toward the next train's.
const sorted_extra: F32 = 8

// Only the first `drawn` share of a thread is there yet.
pub data Thread { from: Vec2, to: Vec2, width: F32, color: Rgb, drawn: F32 = 1, is_woven: Bool }

// The stripe that places are measured from. It follows the loom by whole repeats, to keep them
// small enough for an F32.
pub fn origin(loom: Loom) -> Int {
  loom.wound.to_int_clamped() / repeat_stripes * repeat_stripes
}

pub fn stripe_left(number: Int, loom: Loom) -> F32 { F32(number - origin(loom)) * stripe_pitch }

pub fn width_at(stripes: [Stripe], at: Size, loom: Loom) -> F32 {
  if stripes.get(at + 1)?.cause != :arrival { return stripe_width }
  stripe_width + sorted_extra * saturate(F32(loom.woven - F64(stripes[at].number)) - 1)
}

// The threads of every stripe from this number on, including the one that's on the loom.
pub fn threads(railway: Railway, first_number: Int) -> List<Thread> {
  dispatcher = railway.dispatcher
  loom = railway.loom
  stripes = dispatcher.tapestry.stripes
  var all = List<Thread>()
  for at, stripe in stripes {
    if stripe.number < first_number { continue }
    if stripe.cause != :arrival and at > 0 {
      all.append(crossing(stripes[at - 1], stripe, loom, _ => 1))
    }

    all.append(band(stripe, loom, width_at(stripes, at, loom)))
  }

  if not dispatcher.yard.is_gathered() and stripes.last() is some(last) {
    coming = dispatcher.tapestry.next_stripe(:pass, dispatcher.forecast())
    all.append(crossing(last, coming, loom, car => way_down(railway, car)))
    all.append(band(coming, loom, stripe_width))
  }

  all
}

// How much of its way from the crest to its siding a car has gone in this pass.
fn way_down(railway: Railway, car: Car) -> F32 {
  for id, siding in railway.dispatcher.yard.sidings {
    place = siding.cars.find(car) else continue
    return saturate((railway.spurs[id].cars[place].along - map.crest) / (map.mouth(id) - map.crest))
  }

  if railway.dispatcher.course.to_hump.is_empty() { 1 } else { 0 }
}

fn row(place: Int, size: Int) -> F32 { top_row + (F32(place) + 0.5) * row_span / F32(size) }

fn crossing(before: Stripe, after: Stripe, loom: Loom, drawn: fn(Car) -> F32) -> List<Thread> {
  size = after.cars.size
  List.filled_by(size, place => {
    car = after.cars[place]
    old_place = before.cars.find(car) else panic("a train keeps its cars")
    Thread {
      from: vec2(stripe_left(before.number, loom) + stripe_width, row(old_place, size)),
      to: vec2(stripe_left(after.number, loom), row(place, size)),
      width: 0.5,
      color: color_for(car.stop) * 0.62,
      drawn: drawn(car),
      is_woven: false,
    }
  })
}

// The shuttle starts from the bottom, since the cars that end up by the engine are collected first.
fn band(stripe: Stripe, loom: Loom, width: F32) -> List<Thread> {
  (size, left) = (stripe.cars.size, stripe_left(stripe.number, loom))
  woven = F32(loom.woven - F64(stripe.number))
  rows_woven = saturate(woven) * F32(size)
  List.filled_by(size, place => Thread {
    from: vec2(left, row(place, size)),
    to: vec2(left + width, row(place, size)),
    width: row_span / F32(size),
    color: color_for(stripe.cars[place].stop),
    drawn: saturate(rows_woven - F32(size - 1 - place)),
    is_woven: true,
  })
}

pub fn Thread.quad(self) -> Quad {
  size = vec2(@to.x - @from.x, (@to.y - @from.y).abs() + @width + 1)
  Quad.rectangle(@from.mix(@to, 0.5), size, 0)
}

pub fn Thread.color_at(self, pixel: Fragment, pixel_size: F32) -> Rgba? {
  (at, along, span) = (pixel.position_2d(), pixel.uv.x, @to - @from)
  if along >= @drawn { return none }

  // A thread eases from one row to the other, and `across` is measured square to its slope.
  slope = 6 * along * (1 - along) * span.y / span.x
  across = (at.y - @from.y - span.y * smoothstep(0, 1, along)) / sqrt(1 + slope * slope)
  coverage = smoothstep(pixel_size * 0.6, -pixel_size * 0.6, across.abs() - @width / 2)
  roundness = 1 - saturate(across.abs() * 2 / @width).powi(2) * 0.4

  // Neighboring threads go under the weft in turn.
  twill = if @is_woven {
    0.86 + 0.16 * sin((at.x / 2 + @from.y / @width / 2) * F32(tau))
  } else {
    1
  }

  (@color * (roundness * twill)).with_alpha(coverage)
}
