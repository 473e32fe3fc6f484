// Where the tracks run. One unit is the length of a car, and y runs down the screen.
//
//     ======+== the lead, on the main line =========
//        .-'               .------------- A
//        |               .'--------------
//        '-- the hump --<
//                        '.--------------
//                          '------------- H
//
// A place on a route is given by how far `along` it is from the junction, toward the hump. So it's
// negative on the lead, which all routes share.
import math { pi }
import shading { Vec2, direction, exp, vec2 }
import ../rules/tracks { SidingId, longest_siding, siding_count }

pub const junction = vec2(6, 0)
pub const loop_radius: F32 = 4.4
pub const siding_spacing: F32 = 1.3

pub const crest: F32 = F32(pi) * loop_radius + 1.5
pub const crest_place = junction + vec2(1.5, 2 * loop_radius)
pub const first_switch: F32 = crest + 4

// Every siding's first car can stand from here on.
pub const mouth_x: F32 = 23.2

// The corners of what a window always has room for.
pub const top_left = vec2(0, -3.2)
pub const bottom_right = vec2(mouth_x + longest_siding + 2.6, 15.3)

// Each siding turns off a slanting ladder track. Two of these curves, back to back, reach the
// sidings that are nearest the middle.
const switch_radius: F32 = 3.4
const ladder_angle: F32 = (1 - siding_spacing / (4 * switch_radius)).acos()
const switch_length: F32 = switch_radius * ladder_angle

pub type Route = main_line | siding(SidingId)

// `heading` has a length of 1.
pub data Pose { at: Vec2, heading: Vec2 }

// A point that's beside a pose, given as how far ahead it is and how far to the right.
pub fn Pose.offset(self, ahead: F32, right: F32) -> Vec2 {
  @at + vec2(ahead, right).rotate(@heading)
}

pub fn Pose.moved(self, ahead: F32, right: F32 = 0) -> Pose {
  Pose { at: @offset(ahead, right), heading: @heading }
}

// `turn` is the angle that the track bends through in each unit, to the right.
data Leg { length: F32, turn: F32 = 0 }

fn Pose.follow(self, length: F32, turn: F32) -> Pose {
  if turn == 0 { return @moved(length) }
  bend = direction(length * turn)
  Pose { at: @offset(bend.y / turn, (1 - bend.x) / turn), heading: @heading.rotate(bend) }
}

// -1 for the sidings above the middle of the fan, and 1 for those below.
pub fn side_of(siding: SidingId) -> F32 {
  if siding < siding_count / 2 { -1 } else { 1 }
}

// How many sidings lie between this one and the middle of the fan.
pub fn rung_of(siding: SidingId) -> Int {
  max(siding_count / 2 - 1 - siding, siding - siding_count / 2)
}

fn ladder_length(siding: SidingId) -> F32 {
  F32(rung_of(siding)) * siding_spacing / ladder_angle.sin()
}

fn legs_to(siding: SidingId) -> [Leg; 5] {
  [
    Leg { length: F32(pi) * loop_radius, turn: -1 / loop_radius },
    Leg { length: first_switch - F32(pi) * loop_radius },
    Leg { length: switch_length, turn: side_of(siding) / switch_radius },
    Leg { length: ladder_length(siding) },
    Leg { length: switch_length, turn: -side_of(siding) / switch_radius },
  ]
}

pub fn Route.pose(self, along: F32) -> Pose {
  var pose = Pose { at: junction, heading: vec2(-1, 0) }, left = along
  if self is :siding(siding) {
    for leg in legs_to(siding) {
      if left <= 0 { break }
      pose = pose.follow(min(left, leg.length), leg.turn)
      left = max(left - leg.length, 0)
    }
  }

  pose.moved(left)
}

// A vehicle rests on a truck near each end, so it cuts across a curve.
pub fn Route.vehicle_pose(self, middle: F32, length: F32 = 1) -> Pose {
  (front, back) = (@pose(middle + length * 0.35).at, @pose(middle - length * 0.35).at)
  Pose { at: front.mix(back, 0.5), heading: (front - back).normalize_or_zero() }
}

// Where a siding leaves its ladder.
pub fn turnout(siding: SidingId) -> F32 { first_switch + switch_length + ladder_length(siding) }

// How far the routes to two sidings run together.
pub fn parting(a: SidingId, b: SidingId) -> F32 {
  if side_of(a) == side_of(b) { min(turnout(a), turnout(b)) } else { first_switch }
}

// How far along its route a siding begins.
pub fn mouth(siding: SidingId) -> F32 {
  straight = turnout(siding) + switch_length
  straight + mouth_x - Route.siding(siding).pose(straight).at.x
}

// The point of a siding that's this far in from its mouth.
pub fn siding_place(siding: SidingId, depth: F32) -> Vec2 {
  vec2(mouth_x + depth, crest_place.y + (F32(siding) - F32(siding_count - 1) / 2) * siding_spacing)
}

// The height of the ground, which is 1 at the top of the hump.
pub fn height_at(at: Vec2) -> F32 { exp(-((at - crest_place) / vec2(4.4, 3)).length_squared()) }
