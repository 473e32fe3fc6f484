// Tells a finger that drags a slider from one that scrolls past it. The browser moves a slider's
// knob as soon as it's touched, before it knows which.
import browser

// A finger that's held still may wander by this many pixels.
const slack = 8.0

pub type Finger = lifted | resting(x: F64, y: F64) | sliding | scrolling

// Whether a person means the slider's change. With no finger on it, that came by a mouse or a key.
pub fn Finger.may_slide(self) -> Bool { self is :lifted | :sliding }

// Call this at each of the slider's touch events. The way that a finger first goes settles what it
// does until it's lifted, and a pinch never slides.
pub fn Finger.follow(edit self, event: BasicEvent) {
  fingers = browser.event_of(event.handle)?.as<TouchEvent>() else panic("it isn't a touch")
  first = fingers.target_touches.first() else {
    self = :lifted
    return
  }

  match self {
    _ if fingers.touches.size > 1 => self = :scrolling
    :lifted => self = :resting(first.client_x, first.client_y)
    :resting(x, y) => {
      (across, down) = ((first.client_x - x).abs(), (first.client_y - y).abs())
      if max(across, down) > slack {
        self = if across > down { :sliding } else { :scrolling }
      }
    }
    :sliding | :scrolling => {}
  }
}
