// The loom follows the dispatcher's tapestry, a little behind, so that it can be seen to weave.
import ../rules/dispatcher { Dispatcher }

const stripes_per_second = 0.7

// Both are counted in stripes. `woven` is how far the shuttle has got, and `wound` is how far the
// cloth has moved along. They grow for ever, so an F32 would be too coarse.
pub data Loom { woven: F64 = 0, wound: F64 = 0 }

pub fn Loom.follow(edit self, dispatcher: Dispatcher, seconds: F32) {
  finished = F64(dispatcher.tapestry.next_number())
  yard = dispatcher.yard

  // A pass's stripe is woven as its cars are collected.
  is_collecting = dispatcher.order() is :collect(_)
  collected = if is_collecting { F64(yard.lead.size) / F64(yard.manifest.size) } else { 0 }
  @woven = min(@woven + stripes_per_second * F64(seconds), finished + collected)

  in_view = if yard.is_gathered() { finished } else { finished + 1 }
  @wound = in_view + (@wound - in_view) * (-2.5 * F64(seconds)).exp()
}
