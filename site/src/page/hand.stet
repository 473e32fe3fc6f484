// What the pointer does on the yard. It works a target if it's on one, and otherwise moves the
// view, as the arrow keys do.
import shading { Vec2, vec2 }
import extra/gestures { Motion, Pointers }
import ../motion/targets { Pointing, Target, length_toward, place_toward, shows_plus, target_near }
import ./camera { Viewpoint }
import ./play

pub var viewpoint = Viewpoint {}
var held: Target? = none
var pointers = Pointers()
var on_canvas: Vec2? = none

// A knob may turn into a + while it's held down, and letting go of it is then no press of that.
var was_plus_pressed = false

// A small target can be missed by a finger's width.
live pointed_at = if @held is none and @on_canvas is some(at) {
  target_near(play.railway, @viewpoint.point_under(at), max(0.62, @viewpoint.pixel() * 14))
} else {
  @held
}

pub live is_holding_car = @held is some(:car(_))

pub live pointing = Pointing {
  target: @pointed_at,
  carried_to: if @is_holding_car { @on_canvas.map(at => @viewpoint.point_under(at)) } else { none },
}

fn place_of(event: PointerEvent) -> Vec2 { vec2(F32(event.x), F32(event.y)) }

pub fn press(event: PointerEvent) {
  if event.button != 0 { return }
  @pointers.press(event)
  (@on_canvas, @held) = (place_of(event), none)

  // A second finger turns a drag into a pinch.
  if @pointers.count() == 1 { @held = @pointed_at }
  @was_plus_pressed = @held is some(:knob(siding)) and shows_plus(play.railway, siding)
}

pub fn move(event: PointerEvent) {
  @on_canvas = place_of(event)
  motion = @pointers.move(event) else return
  at = @viewpoint.point_under(place_of(event))
  match @held {
    some(:knob(siding)) => play.set_length(siding, length_toward(at))
    some(:car(car)) => if place_toward(play.railway, at) is some(place) {
      play.move_car(car, place)
    }
    else => @viewpoint.follow(motion)
  }
}

pub fn lift(event: PointerEvent) {
  if @pointers.lift(event) and @held is some(target) { tap(target) }
  @held = none
  if event.touch { leave() }
}

fn tap(target: Target) {
  match target {
    :knob(siding) => if @was_plus_pressed { play.press_knob(siding) }
    :lamp(siding) => play.toggle_open(siding)
    :car(_) => {}
  }
}

pub fn cancel(event: PointerEvent) {
  @pointers.cancel(event)
  (@on_canvas, @held) = (none, none)
}

pub fn leave() { @on_canvas = none }

pub fn turn_wheel(event: PointerEvent) {
  @viewpoint.follow(gestures.wheel(event, always_zooms: true))
}

pub fn press_key(event: KeyEvent) {
  motion = gestures.key(event, F64(@viewpoint.canvas.x), F64(@viewpoint.canvas.y)) else return
  event.prevent_default()
  @viewpoint.follow(motion)
}

pub fn zoom_by(scale: F64) {
  @viewpoint.follow(Motion {
    x: F64(@viewpoint.canvas.x) / 2,
    y: F64(@viewpoint.canvas.y) / 2,
    scale,
  })
}

pub fn resize(width: Int, height: Int) {
  size = vec2(F32(width), F32(height))
  if size != @viewpoint.canvas { @viewpoint.resize(size) }
}
