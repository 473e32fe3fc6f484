import ../drawing/fittings
import ../drawing/font
import ../motion/controls
import ../motion/helpers { railway_with, run_until }

test "at each moment of a siding's removal, a press lays it, and is offered, just if a + is drawn" {
  var railway = railway_with([0, 8, 8, 8], :jumbled)
  run_until(edit railway, it => it.dispatcher.course.to_hump.size == 2)
  siding = each(1, 2, 3)
  controls.set_length(edit railway, siding, 0)
  var seen = Set<Bool>()
  while railway.dispatcher.passes_begun == 1 and not seen.has(true) {
    // A + has no letter beside it.
    is_plus = not fittings.controls(railway, none)
      .any(shape => shape.surface == :glyph(u8(font.first_letter + siding)))
    var pressed = copy railway
    controls.press_knob(edit pressed, siding)
    expect (pressed.dispatcher.wanted != railway.dispatcher.wanted) == is_plus
    expect caption(railway, :knob(siding)).starts_with("Press") == is_plus
    seen.add(is_plus)
    railway.settle(0.02)
    railway.run(0.02)
  }

  expect seen.size == 2
}
