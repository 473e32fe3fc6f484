import ../motion/helpers { pull, railway_with, run_until }
import ../rules/tracks { Track }
import ./fittings
import ./stock

// What these shapes spell, leaving out all that aren't glyphs.
fn spelled(shapes: [Shape]) -> Text {
  var text = ""
  for shape in shapes {
    if shape.surface is :glyph(index) { text.push("0123456789ABCDEFGH"[index]) }
  }

  text
}

test "the letters beside the cars name the sidings that they then roll into" {
  var railway = railway_with([0, 4, 0, 4, 0, 0, 4], :jumbled)
  run_until(edit railway, it => it.phase == :pushing)
  (train, letters) = (copy railway.dispatcher.yard.lead, spelled(switch_list(railway)))
  run_until(edit railway, it => it.dispatcher.yard.lead.is_empty())
  expect letters.size == 12
  for place, car in train {
    expect railway.dispatcher.yard.sidings[letters[place] - 'A'].cars.has(car)
  }
}

test "the letters follow a pass that's routed again, and go if it's cut short" {
  var railway = railway_with([0, 8, 0, 8, 0, 0, 8], :jumbled)
  run_until(edit railway, it => it.dispatcher.course.to_hump.size == 9)
  expect spelled(switch_list(railway)).has('D')
  railway.set_track(0, Track { length: 8 })
  railway.set_track(3, Track {})
  (train, letters) = (copy railway.dispatcher.yard.lead, spelled(switch_list(railway)))
  expect letters.size == 9 and not letters.has('D')

  run_until(edit railway, it => it.dispatcher.course.to_hump.size == 1)
  for place, car in train[..8] {
    expect railway.dispatcher.yard.sidings[letters[place] - 'A'].cars.has(car)
  }

  for siding in [0, 1, 6] { railway.set_track(siding, Track {}) }
  expect switch_list(railway).is_empty()
}

test "with the signal box, a train stands under its arcs, and the letters show only the choices" {
  var railway = railway_with([0, 0, 6, 6], :jumbled)
  railway.take_box()
  run_until(edit railway, it => it.phase == :standing(3.5))
  expect switch_list(railway).is_empty() and not stretches(railway, none).is_empty()
  pull(edit railway, "DCC")
  expect spelled(switch_list(railway)) == "DCC"
  run_until(edit railway, it => it.dispatcher.passes_begun == 1)
  expect spelled(switch_list(railway)) == "CC"
  railway.hand_back()
  expect spelled(switch_list(railway)).size == 11
  railway.take_box()
  expect switch_list(railway).is_empty()
}

test "each siding's controls give its length and its letter" {
  expect spelled(fittings.controls(railway_with([0, 14, 0, 5], :sorted), none)) == "14B5D"
}

test "each car is numbered with its stop" {
  for placed in cars_on_lead(railway_with([20, 20], :jumbled)) {
    expect spelled(stock.car(placed)) == "{placed.car.stop}"
  }
}
